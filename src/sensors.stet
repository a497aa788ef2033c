// Engineers add sensors, and give each its own key. A sensor has at most one key at a time, and is
// never renamed or removed, so its name identifies its key and its readings.
import error
import json { Json }
import sql { Row }
import server/account { Password }
import server/api_keys_sql
import server/auth
import server/db { Page, Tx }
import server/http { Created, Request, Response, SignedIn }
import server/idempotency_sql
import server/members
import server/row_ids { Id }
import server/verbs { Verbs }
import ./access { Engineer, Paging, Sensors, accounts }

pub fn add_routes(edit router: http.Router<Text>) {
  router.change("POST /sensors", add)
  router.read("GET /sensors", list)
  router.with(members.slow, group => { group.write("POST /sensors/:name/key", issue_key) })

  // A stolen key's uploads may each take their whole time limit, and this has to outlast them.
  router.with(http.Options { time_limit: 2m }, group => {
    group.write("DELETE /sensors/:name/key", revoke_key)
  })
}

// A name goes in a path as it is.
pub type Name = Text where is_name(it), "must have 1 to 64 letters, digits, hyphens or underscores"

fn is_name(text: Str) -> Bool {
  1 <= text.size <= 64 and text.bytes.all(c => c.is_letter() or c.is_digit() or c is '-' | '_')
}

data NewSensor is Json { name: Name }
data Sensor is Json, Row { name: Id<Sensors>, has_key: Bool }

fn add(engineer: Engineer, edit tx: Tx, new: NewSensor) -> Created<Sensor> {
  Created(
    tx.execute_one<Sensor>("""
      insert into {access.sensors_for(engineer)} (name) values ({new.name})
      on conflict (name) do nothing returning name, false as has_key
      """)
      else fail error.conflict("another sensor has that name", code: "name_taken")
  )
}

fn list(_: SignedIn<Text>, paging: Paging) -> Page<Sensor> {
  rows: sql.Rows<Sensor> = "select name, key_id is not null as has_key from {access.sensors()}"
  db.page<Sensor>(rows, "name", paging.page())
}

data Confirmation is Json { password: Password }
data CurrentKey is Row { key_id: Text? }

// A key outlasts the session that issues it, so this asks for the engineer's password. The new key
// ends the old one.
fn issue_key(
  engineer: Engineer,
  request: Request,
  name: Name,
  confirmation: Confirmation,
) -> Response {
  members.confirm_password(request, engineer.caller, confirmation.password, accounts)
  idempotency_sql.write(request, engineer.caller, tx => {
    sensors = access.sensors_for(engineer)
    current = error.found(tx.one<CurrentKey>("select key_id from {sensors} where name = {name}"))
    token = auth.new_prefixed_token("sensor_")
    key = api_keys_sql.add(
      edit tx,
      engineer.caller,
      name,
      token,
      api_keys_sql.Options { sessions: accounts.sessions() },
      api_keys_sql.device_key_rights(name),
      replaces: current.key_id.map(id => auth.Replaces { id }),
    )
    tx.must_change("update {sensors} set key_id = {key.id} where name = {name}")
    http.json(201, json.object().put("sensor", name).finish()).with_token("key", token)
  })
}

// This waits for the key's uploads that are under way, so none is saved after it has answered.
fn revoke_key(engineer: Engineer, request: Request, name: Name) -> Response {
  response = idempotency_sql.write(request, engineer.caller, tx => {
    tx.must_change("update {access.sensors_for(engineer)} set key_id = null where name = {name}")
    api_keys_sql.revoke_device_keys(edit tx, name)
    http.empty(204)
  })

  // A repeat ends no key, since it may be a late retry. So the first reply may no longer be true.
  if response.is_repeat and has_key(name) {
    fail error.conflict(
      "the sensor still has a working key, and ending it takes a new idempotency key",
      code: "newer_key",
    )
  }

  response
}

fn has_key(name: Name) -> Bool {
  error.found(db.one<Bool>("select key_id is not null from {access.sensors()} where name = {name}"))
}

// Who is calling, and which rows they may reach. A statement takes each table from one of these
// functions, so a handler can't reach a table without the right kind of caller.

import json { Json }
import sql
import server/api_keys_sql
import server/auth
import server/db { Tx }
import server/http
import server/members_sql
import server/owned
import server/row_ids
import server/tables
import server/verbs

// ## Callers

// In order of rank, since the library knows a role by its number. Each includes those before it.
pub type Role = operator | engineer | admin
pub Role is Json

// An engineer or an admin. Any person is a `SignedIn`, and only an admin is `Staff`.
pub type Engineer = verbs.HasRole<Text, 1>
claim Int(Role.engineer) == 1

pub const accounts = members_sql.Accounts {}

// People and sensors both send a bearer token. A sensor's key only works on the routes that list
// the kind "device".
pub fn sign_in(request: http.SignInRequest) -> auth.SignIn<Text> {
  by_key = api_keys_sql.by_api_key(request.bearer(), members_sql.account_of)
  if by_key is :unknown { members_sql.identify_caller(request, accounts) } else { by_key }
}

// A sensor whose key is locked until the transaction ends, so it can't be revoked meanwhile.
pub check Sensor { pub readonly name: Text }

pub fn admit_sensor(edit tx: Tx, caller: http.SignedIn<Text>) -> Sensor {
  claim if succeeds {
    any api_keys_sql.lock_device(_, locked) returned device {
      identical(locked, caller) and result.name == device
    }
  }

  Sensor { name: api_keys_sql.lock_device(edit tx, caller) }
}

// ## Tables

// Reads a list's `after` and `limit` from the query string.
pub type Paging = owned.Wanted<100>

pub type Versions {}

Versions is tables.Shared {
  name = "schema_version"
  fixed = ["version", "fields"]
}

pub fn versions() -> sql.Rows<Versions> { Versions.rows().read_only() }
pub fn versions_for(_: Engineer) -> sql.Writable<Versions, sql.Everyone> { Versions.rows() }

pub type Sensors {}

Sensors is tables.Shared {
  name = "sensor"
  fixed = ["name"]
}

pub Sensors is row_ids.Table {
  Key = Text
  fn column() -> row_ids.Column { Sensors.whole().ids_in("name") }
}

pub fn sensors() -> sql.Rows<Sensors> { Sensors.rows().read_only() }
pub fn sensors_for(_: Engineer) -> sql.Writable<Sensors, sql.Everyone> { Sensors.rows() }

pub type Readings {}
Readings is tables.Shared { name = "reading" }

pub fn readings() -> sql.Rows<Readings> { Readings.rows().read_only() }

pub fn readings_from(sensor: Sensor) -> sql.Writable<Readings, sql.Everyone> {
  Readings.rows().restrict_to("sensor = {sensor.name}")
}

// For held frames' readings. A key that worked sent those, so this asks for none.
pub fn late_readings(version: Int) -> sql.Writable<Readings, sql.Everyone> {
  Readings.rows().restrict_to("version = {version}")
}

pub type HeldFrames {}

HeldFrames is tables.Shared {
  name = "held_frame"
  fixed = ["id", "sensor", "version", "unix_seconds", "payload"]
}

pub fn held() -> sql.Rows<HeldFrames> { HeldFrames.rows().read_only() }

pub fn held_from(sensor: Sensor) -> sql.Writable<HeldFrames, sql.Everyone> {
  HeldFrames.rows().restrict_to("sensor = {sensor.name}")
}

pub fn held_for(_: Engineer) -> sql.Writable<HeldFrames, sql.Everyone> { HeldFrames.rows() }

pub fn held_to_decode() -> sql.Writable<HeldFrames, sql.Everyone> { HeldFrames.rows() }

pub type Searches {}

Searches is tables.OfMember {
  name = "saved_search"
  member_column = "owner_id"
}

pub Searches is row_ids.Table {
  Key = Int
  fn column() -> row_ids.Column { Searches.whole().ids_in("id") }
}

pub fn own_searches(person: http.SignedIn<Text>) -> sql.Writable<Searches> {
  Searches.writable(person.owner())
}

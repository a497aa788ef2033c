import keys
import tasks
import server/scenarios { Reply, TestClient, becomes_true, move_clock }
import ./scenes {
  add_sensor, hire, send, session_of, try_issuing, under_key, with_new_key, with_server,
}

with scenarios, Keys, keys.KeyChecks = scenes.test_keys()

test "an engineer adds a sensor, issues its key and revokes it" {
  with_server(() => {
    eve = hire("eve", "engineer")
    expect eve.post("/sensors", `{"name":"north-1"}`).body == `{"name":"north-1","has_key":false}`
    expect eve.post("/sensors", `{"name":"north-1"}`).status() == 409
    expect eve.post("/sensors", `{"name":"../x"}`).status() == 400

    expect eve.post("/sensors/north-1/key", `{"password":"a wrong guess"}`).status() == 403
    expect try_issuing(eve, "north-1").text_at("key").starts_with("sensor_")
    expect try_issuing(session_of("admin"), "north-1").status() == 201
    expect eve.get("/sensors").json_at("items.0.has_key") == "true"

    expect eve.delete("/sensors/north-1/key").status() == 204
    expect eve.get("/sensors").json_at("items.0.has_key") == "false"
  })
}

test "a sensor's name can have 64 letters, and no more" {
  with_server(() => {
    admin = session_of("admin")
    for (size, status) in [(64, 201), (65, 400)] {
      body = json.object().put("name", "x".repeat(size)).finish()
      expect admin.post("/sensors", body).status() == status
    }
  })
}

test "revoking the key of a misspelled sensor doesn't look like a success" {
  with_server(() => {
    admin = session_of("admin")
    expect admin.delete("/sensors/nobody/key").status() == 404
    expect try_issuing(admin, "nobody").status() == 404
  })
}

test "an operator can't manage sensors" {
  with_server(() => {
    otto = hire("otto", "operator")
    expect session_of("admin").post("/sensors", `{"name":"north"}`).status() == 201
    expect otto.post("/sensors", `{"name":"south"}`).status() == 403
    expect try_issuing(otto, "north").status() == 403
    expect otto.delete("/sensors/north/key").status() == 403
  })
}

fn revoke_under(by: TestClient, idempotency_key: Str) -> Reply {
  under_key(by, idempotency_key).delete("/sensors/north/key")
}

test "a repeated revocation doesn't pass for a success while a newer key works" {
  with_server(() => {
    admin = session_of("admin")
    _ = add_sensor(admin, "north")
    expect revoke_under(admin, "r1").status() == 204
    expect revoke_under(admin, "r1").status() == 204

    north = with_new_key(admin, "north")
    refusal = revoke_under(admin, "r1")
    expect refusal.status() == 409
    expect refusal.text_at("error")
      == "the sensor still has a working key, and ending it takes a new idempotency key"
    expect send(north, []).status() == 200

    expect revoke_under(admin, "r2").status() == 204
    expect send(north, []).status() == 401
    expect revoke_under(admin, "r1").status() == 204
  })
}

type Person = admin | eve
type Label = r1 | r2
type Step = issue(Person) | revoke(Person) | revoke_under(Person, Label) | pass_13_hours

fn works(key: TestClient) -> Bool {
  status = send(key, []).status()
  expect status is 200 | 401
  status == 200
}

test "a revocation gets 204 just when it leaves no working key, and a repeat ends none" (
  steps: [Step; 12],
) {
  set_time_limit(5m)
  with_server(() => {
    var issued: List<TestClient> = [add_sensor(hire("eve", "engineer"), "north")]
    var has_key = true, hours = 0, used_at = Map<(Person, Label), Int>()
    for step in steps {
      match step {
        :issue(person) => {
          issued.push(with_new_key(session_of(person.name), "north"))
          has_key = true
        }
        :revoke(person) => {
          expect session_of(person.name).delete("/sensors/north/key").status() == 204
          has_key = false
        }
        :revoke_under(person, label) => {
          if not (used_at.get((person, label)) is some(then) and hours - then < 24) {
            used_at[(person, label)] = hours
            has_key = false
          }

          status = revoke_under(session_of(person.name), label.name).status()
          expect (status == 204) == not issued.any(key => works(key))
          expect status == if has_key { 409 } else { 204 }
        }
        :pass_13_hours => {
          move_clock(13h)
          hours += 13
        }
      }

      for at, key in issued { expect works(key) == (has_key and at == issued.size - 1) }
    }
  })
}

test "whatever fails, a repeated revocation neither ends a newer key nor says that it did" {
  set_time_limit(5m)
  with_server(() => {
    admin = session_of("admin")
    _ = add_sensor(admin, "north")
    expect revoke_under(admin, "r1").status() == 204
    north = with_new_key(admin, "north")

    expect simulate(() => revoke_under(admin, "r1")).end is not :status(204)
    expect becomes_true(5m, () => revoke_under(admin, "r1").end is :status(409))
    expect works(north)
  })
}

test "a revocation and its retries at the same time all end the key" {
  with_server(() => {
    admin = session_of("admin")
    north = add_sensor(admin, "north")
    outcomes = simulate(only: [], () => {
      tasks.map_index(3, _ => (revoke_under(admin, "r1").status(), works(north)))
    })

    expect outcomes == [(204, false), (204, false), (204, false)]
  })
}

import keys
import server/access_test { Customer }
import server/scenarios
import ./fixtures { frame, unsigned }
import ./scenes { add_sensor, hire, send, session_of, try_registering, try_saving }

with scenarios, Keys, keys.KeyChecks = scenes.test_keys()

fn set_up_operator(name: Str) -> Customer {
  person = hire(name, "operator")
  for kind in ["high", "low"] {
    expect try_saving(person, "{name} {kind}", "field != '{name}'").status() == 201
  }

  _ = person.get("/searches?after={person.get("/searches?limit=1").text_at("next")}")
  admin = session_of("admin")
  version = 1 + admin.get("/schemas").int_at("items.size")
  expect try_registering(admin, version, [unsigned("level", 8)]).status() == 201
  sensor = add_sensor(admin, "sensor-{version}")
  expect send(sensor, [:marker(version), frame(0, [7])]).status() == 200
  expect send(sensor, [:marker(999), frame(0, [7])]).status() == 200
  expect person.get("/held/sensor-{version}/999").status() == 200

  Customer {
    people: [person, sensor],
    staff: [admin],
    staff_only: ["/people/*"],
    refused: [
      (sensor, "/* except /batches /login /healthz"),
      (person, "POST DELETE /schemas/*"),
      (person, "POST DELETE /sensors/*"),
      (person, "DELETE /held/*"),
      (person, "POST /batches"),
    ],
  }
}

fn with_readings(scene: fn()) {
  scenes.with_server(() => {
    scenes.upload_sample()
    scene()
  })
}

// This finds each route by itself, including any that are added later. The team shares its sensors,
// schemas, held frames and readings, so what's kept apart is each person's saved searches.
test "each route keeps operators apart, and within their role" {
  set_time_limit(5m)
  access_test.run(with_readings, set_up_operator, [
    :shared("/schemas/*"),
    :shared("/sensors/*"),
    :shared("/held/*"),
    :shared("/readings"),  // searches.tests checks that `saved` only takes the caller's own.
    :shared("/readings.csv"),
  ])
}

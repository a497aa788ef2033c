import keys
import server/scenarios
import ./scenes { session_of, sheet_of, upload_sample, values_found, with_server }

with scenarios, Keys, keys.KeyChecks = scenes.test_keys()

test "a slip in a search is refused, and doesn't give other sensors' readings" {
  (target, parameter) = each(
    ("/readings?sensr=north", "sensr"),
    ("/readings.csv?sensr=north", "sensr"),
    ("/readings.csv?Sensor=north", "Sensor"),
    ("/readings?sensor=", "sensor"),
    ("/readings.csv?sensor", "sensor"),
    ("/readings.csv?sensor=north&from=", "from"),
    ("/readings.csv?limit=1", "limit"),
    ("/readings.csv?after=", "after"),
  )
  with_server(() => {
    upload_sample()
    refusal = session_of("admin").get(target)
    expect refusal.status() == 400
    expect refusal.text_at("field") == parameter
    expect refusal.text_at("error").starts_with("{parameter}: ")
  })
}

test "an empty `after`, an unknown sensor and no parameters at all aren't slips" {
  with_server(() => {
    upload_sample()
    admin = session_of("admin")
    first = admin.get("/readings?sensor=north&after=&limit=1")
    expect first.int_at("items.size") == 1 and first.text_at("items.0.value") == "-1.5"
    expect values_found(admin, "sensor=north&limit=1", after: first.text_at("next"))
      == ["20", "2.5", "30"]

    expect admin.get("/readings?sensor=nrth").int_at("items.size") == 0
    expect sheet_of(admin.get("/readings.csv")).size == 1 + 6
    expect admin.get("/sensors?sensr=north").status() == 200
  })
}

test "a bound that's a nanosecond after a reading is after it" {
  with_server(() => {
    upload_sample()
    admin = session_of("admin")
    expect values_found(admin, "from=1970-01-01T00:01:00.000000001Z") == ["2.5", "30"]
    expect values_found(admin, "to=1970-01-01T00:00:00.000000001Z") == ["0.5", "10"]
    expect values_found(admin, "to=9999-12-31T23:59:59.999999999Z").size == 6
  })
}

import keys
import server/scenarios { anonymous }
import ./fixtures { frame, unsigned }
import ./scenes {
  add_sensor, hire, send, session_of, try_registering, upload_sample, values_found, with_server,
}

with scenarios, Keys, keys.KeyChecks = scenes.test_keys()

test "readings are found by sensor, field and time, oldest first" {
  with_server(() => {
    upload_sample()
    otto = hire("otto", "operator")
    expect otto.get("/readings?sensor=north").json_at("items.0")
      == `{"sensor":"north","field":"heat","time":"1970-01-01T00:01:00.000Z","value":"-1.5","raw":"-3","version":1}`

    for limit in [1, 4, 6] {
      expect values_found(otto, "limit={limit}") == ["0.5", "10", "-1.5", "20", "2.5", "30"]
    }

    expect values_found(otto, "sensor=south") == ["0.5", "10"]
    expect values_found(otto, "field=level") == ["10", "20", "30"]
    expect values_found(otto, "from=1970-01-01T00:01:00Z&to=1970-01-01T00:02:00Z") == ["-1.5", "20"]
    expect values_found(otto, "sensor=north&field=heat&from=1970-01-01T00:01:00.001Z") == ["2.5"]
    expect values_found(otto, "from=1970-01-01T00:02:00Z&to=1970-01-01T00:00:00Z") == []
    expect values_found(otto, "sensor=nobody") == []
    expect anonymous().get("/readings").status() == 401
  })
}

test "uploads between a search's pages don't make it skip or repeat a reading" {
  with_server(() => {
    admin = session_of("admin")
    expect try_registering(admin, 1, [unsigned("level", 8)]).status() == 201
    north = add_sensor(admin, "north")
    expect send(north, [:marker(1), frame(10, [1]), frame(20, [2]), frame(20, [3]), frame(30, [4])])
        .status()
      == 200

    // The first page ends between two readings of the same time. Then one arrives that's behind it,
    // one that ties with it and one that's ahead.
    first = admin.get("/readings?limit=2")
    expect first.text_at("items.0.value") == "1" and first.text_at("items.1.value") == "2"
    expect send(north, [:marker(1), frame(0, [5]), frame(20, [6]), frame(25, [7])]).status() == 200

    expect values_found(admin, "limit={each(1, 2, 9)}", after: first.text_at("next"))
      == ["3", "6", "7", "4"]
    expect values_found(admin, "limit=2") == ["5", "1", "2", "3", "6", "7", "4"]
  })
}

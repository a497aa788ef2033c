import keys
import server/scenarios { anonymous }
import ./fixtures { frame, signed, unsigned }
import ./scenes {
  add_sensor, hire, send, session_of, try_registering, upload_sample, values_found, with_server,
}

with scenarios, Keys, keys.KeyChecks = scenes.test_keys()

test "readings are found by sensor, field and time, oldest first" {
  with_server(() => {
    upload_sample()
    otto = hire("otto", "operator")
    expect otto.get("/readings?sensor=north").json_at("items.0")
      == `{"sensor":"north","field":"heat","time":"1970-01-01T00:01:00.000Z","value":"-1.5","raw":"-3","version":1}`

    for limit in [1, 4, 6] {
      expect values_found(otto, "limit={limit}") == ["0.5", "10", "-1.5", "20", "2.5", "30"]
    }

    expect values_found(otto, "sensor=south") == ["0.5", "10"]
    expect values_found(otto, "field=level") == ["10", "20", "30"]
    expect values_found(otto, "from=1970-01-01T00:01:00Z&to=1970-01-01T00:02:00Z") == ["-1.5", "20"]
    expect values_found(otto, "sensor=north&field=heat&from=1970-01-01T00:01:00.001Z") == ["2.5"]
    expect values_found(otto, "from=1970-01-01T00:02:00Z&to=1970-01-01T00:00:00Z") == []
    expect values_found(otto, "sensor=nobody") == []
    expect anonymous().get("/readings").status() == 401
  })
}

test "a filter narrows a search, and a bad one is refused" {
  with_server(() => {
    upload_sample()
    admin = session_of("admin")
    filter = `value < -1.25 or (field = "level" and raw <= 20)`.percent_encode()
    expect values_found(admin, "filter={filter}") == ["10", "-1.5", "20"]
    expect values_found(admin, "filter={filter}&sensor=north") == ["-1.5", "20"]

    for bad in ["value >", "colour = 1", `value = "high"`, "sensors.any()", "value = $x"] {
      expect admin.get("/readings?filter={bad.percent_encode()}").status() == 400
    }

    expect admin.get("/readings?from=yesterday").status() == 400
    expect admin.get("/readings?sensor=%00").status() == 400
  })
}

test "64-bit readings are stored and compared with all of their digits" {
  with_server(() => {
    admin = session_of("admin")
    fields = [unsigned("count", 64), signed("drift", 64, "1e-18")]
    expect try_registering(admin, 1, fields).status() == 201
    payload = List.filled(8, u8(0xFF)) + [0x80, 0, 0, 0, 0, 0, 0, 0]
    expect send(add_sensor(admin, "north"), [:marker(1), frame(0, payload)]).status() == 200
    expect values_found(admin, "") == ["18446744073709551615", "-9.223372036854775808"]
    expect values_found(admin, "filter={"raw > 18446744073709551614".percent_encode()}").size == 1
    expect values_found(admin, "filter={"raw > 18446744073709551615".percent_encode()}").size == 0
  })
}

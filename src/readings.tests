import keys
import server/scenarios { TestClient, anonymous }
import ./batch { Record }
import ./fixtures { frame, signed, unsigned }
import ./scenes {
  add_sensor, hire, send, session_of, sheet_of, try_registering, upload_sample, values_found,
  with_server,
}

with scenarios, Keys, keys.KeyChecks = scenes.test_keys()

test "readings are found by sensor, field and time, oldest first" {
  with_server(() => {
    upload_sample()
    otto = hire("otto", "operator")
    expect otto.get("/readings?sensor=north").json_at("items.0")
      == `{"sensor":"north","field":"heat","time":"1970-01-01T00:01:00.000Z","value":"-1.5","raw":"-3","version":1}`

    for limit in [1, 4, 6] {
      expect values_found(otto, "limit={limit}") == ["0.5", "10", "-1.5", "20", "2.5", "30"]
    }

    expect values_found(otto, "sensor=south") == ["0.5", "10"]
    expect values_found(otto, "field=level") == ["10", "20", "30"]
    expect values_found(otto, "from=1970-01-01T00:01:00Z&to=1970-01-01T00:02:00Z") == ["-1.5", "20"]
    expect values_found(otto, "sensor=north&field=heat&from=1970-01-01T00:01:00.001Z") == ["2.5"]
    expect values_found(otto, "from=1970-01-01T00:02:00Z&to=1970-01-01T00:00:00Z") == []
    expect values_found(otto, "sensor=nobody") == []
    expect anonymous().get("/readings").status() == 401
  })
}

test "64-bit readings are stored and compared with all of their digits" {
  with_server(() => {
    admin = session_of("admin")
    fields = [unsigned("count", 64), signed("drift", 64, "1e-18")]
    expect try_registering(admin, 1, fields).status() == 201
    payload = List.filled(8, u8(0xFF)) + [0x80, 0, 0, 0, 0, 0, 0, 0]
    expect send(add_sensor(admin, "north"), [:marker(1), frame(0, payload)]).status() == 200
    expect values_found(admin, "") == ["18446744073709551615", "-9.223372036854775808"]
    expect values_found(admin, "filter={"raw > 18446744073709551614".percent_encode()}").size == 1
    expect values_found(admin, "filter={"raw > 18446744073709551615".percent_encode()}").size == 0
  })
}

// Registers a version with one field, whose scale is written as a JSON number.
fn try_scale(by: TestClient, version: Int, width: Int, is_signed: Bool, scale: Str) -> Int {
  field = "\{\"name\":\"a\",\"width\":{width},\"signed\":{is_signed},\"scale\":{scale}}"
  by.post("/schemas", "\{\"version\":{version},\"fields\":[{field}]}").status()
}

// Returns the values that a filter finds, once a search and a download have agreed on them.
fn values_where(by: TestClient, filter: Str) -> List<Text> {
  query = "filter={filter.percent_encode()}"
  values = values_found(by, query)
  expect sheet_of(by.get("/readings.csv?{query}"))[1..].map(row => row[3]) == values
  values
}

test "a converter's scale and a GPS scale give exact values, which a filter compares in full" {
  with_server(() => {
    admin = session_of("admin")
    volts = `{"name":"volts","width":12,"signed":false,"scale":0.0008058608058608059}`
    lon = `{"name":"lon","width":32,"signed":true,"scale":8.381903171539307e-08}`
    expect admin.post("/schemas", "\{\"version\":2,\"fields\":[{volts},{lon}]}").status() == 201
    expect send(add_sensor(admin, "north"), [:marker(2), frame(0, [0xFF, 0xF8, 0, 0, 0, 0])])
        .status()
      == 200

    west = "-180.00000000000000771751936"
    expect values_where(admin, `field = "volts" and raw = 4095`) == ["3.3000000000000001605"]
    expect values_where(admin, `field = "lon" and raw = -2147483648`) == [west]
    expect values_where(admin, "value < -180") == [west]
    expect values_where(admin, "value < {west}") == []
    expect values_where(admin, "value < -180.00000000000000771751935") == [west]
  })
}

test "the finest and the largest scales lose no digits, and any beyond them are refused" {
  with_server(() => {
    admin = session_of("admin")
    for scale in ["1e-37", "0.00000008381903171539306640625"] {
      expect try_scale(admin, 3, 8, is_signed: false, scale) == 400
    }

    expect admin.get("/schemas").int_at("items.size") == 0
    expect try_scale(admin, 3, 64, is_signed: false, "0.000000000000000000999999999999999999")
      == 201
    expect try_scale(admin, 4, 8, is_signed: true, "1e-36") == 201
    expect try_scale(admin, 5, 8, is_signed: true, "9223372036854775807") == 201
    expect admin.get("/schemas/5").text_at("fields.0.scale") == "9223372036854775807"

    records: List<Record> = [
      :marker(3),
      frame(0, [0xFF; 8]),
      :marker(4),
      frame(0, [0xFF]),
      frame(0, [0]),
      :marker(5),
      frame(0, [0xFE]),
    ]
    expect send(add_sensor(admin, "north"), records).int_at("readings") == 4
    expect values_where(admin, "true") == [
      "18.446744073709551596553255926290448385",
      "-0.000000000000000000000000000000000001",
      "0.000000000000000000000000000000000000",
      "-18446744073709551614",
    ]
  })
}

test "uploads between a search's pages don't make it skip or repeat a reading" {
  with_server(() => {
    admin = session_of("admin")
    expect try_registering(admin, 1, [unsigned("level", 8)]).status() == 201
    north = add_sensor(admin, "north")
    expect send(north, [:marker(1), frame(10, [1]), frame(20, [2]), frame(20, [3]), frame(30, [4])])
        .status()
      == 200

    // The first page ends between two readings of the same time. Then one arrives that's behind it,
    // one that ties with it and one that's ahead.
    first = admin.get("/readings?limit=2")
    expect first.text_at("items.0.value") == "1" and first.text_at("items.1.value") == "2"
    expect send(north, [:marker(1), frame(0, [5]), frame(20, [6]), frame(25, [7])]).status() == 200

    expect values_found(admin, "limit={each(1, 2, 9)}", after: first.text_at("next"))
      == ["3", "6", "7", "4"]
    expect values_found(admin, "limit=2") == ["5", "1", "2", "3", "6", "7", "4"]
  })
}

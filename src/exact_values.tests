// A value keeps all of its digits, from its upload to a search or a download.
import keys
import server/scenarios { TestClient }
import ./batch { Record }
import ./fixtures { frame, signed, unsigned }
import ./scenes {
  add_sensor, send, session_of, sheet_of, try_registering, values_found, with_server,
}

with scenarios, Keys, keys.KeyChecks = scenes.test_keys()

test "64-bit readings are stored and compared with all of their digits" {
  with_server(() => {
    admin = session_of("admin")
    fields = [unsigned("count", 64), signed("drift", 64, "1e-18")]
    expect try_registering(admin, 1, fields).status() == 201
    payload = List.filled(8, u8(0xFF)) + [0x80, 0, 0, 0, 0, 0, 0, 0]
    expect send(add_sensor(admin, "north"), [:marker(1), frame(0, payload)]).status() == 200
    expect values_found(admin, "") == ["18446744073709551615", "-9.223372036854775808"]
    expect values_found(admin, "filter={"raw > 18446744073709551614".percent_encode()}").size == 1
    expect values_found(admin, "filter={"raw > 18446744073709551615".percent_encode()}").size == 0
  })
}

// Registers a version with one field, whose scale is written as a JSON number.
fn try_scale(by: TestClient, version: Int, width: Int, is_signed: Bool, scale: Str) -> Int {
  field = "\{\"name\":\"a\",\"width\":{width},\"signed\":{is_signed},\"scale\":{scale}}"
  by.post("/schemas", "\{\"version\":{version},\"fields\":[{field}]}").status()
}

// Returns the values that a filter finds, once a search and a download have agreed on them.
fn values_where(by: TestClient, filter: Str) -> List<Text> {
  query = "filter={filter.percent_encode()}"
  values = values_found(by, query)
  expect sheet_of(by.get("/readings.csv?{query}"))[1..].map(row => row[3]) == values
  values
}

test "a converter's scale and a GPS scale give exact values, which a filter compares in full" {
  with_server(() => {
    admin = session_of("admin")
    volts = `{"name":"volts","width":12,"signed":false,"scale":0.0008058608058608059}`
    lon = `{"name":"lon","width":32,"signed":true,"scale":8.381903171539307e-08}`
    expect admin.post("/schemas", "\{\"version\":2,\"fields\":[{volts},{lon}]}").status() == 201
    expect send(add_sensor(admin, "north"), [:marker(2), frame(0, [0xFF, 0xF8, 0, 0, 0, 0])])
        .status()
      == 200

    west = "-180.00000000000000771751936"
    expect values_where(admin, `field = "volts" and raw = 4095`) == ["3.3000000000000001605"]
    expect values_where(admin, `field = "lon" and raw = -2147483648`) == [west]
    expect values_where(admin, "value < -180") == [west]
    expect values_where(admin, "value < {west}") == []
    expect values_where(admin, "value < -180.00000000000000771751935") == [west]
  })
}

test "the finest and the largest scales lose no digits, and any beyond them are refused" {
  with_server(() => {
    admin = session_of("admin")
    for scale in ["1e-37", "0.00000008381903171539306640625"] {
      expect try_scale(admin, 3, 8, is_signed: false, scale) == 400
    }

    expect admin.get("/schemas").int_at("items.size") == 0
    expect try_scale(admin, 3, 64, is_signed: false, "0.000000000000000000999999999999999999")
      == 201
    expect try_scale(admin, 4, 8, is_signed: true, "1e-36") == 201
    expect try_scale(admin, 5, 8, is_signed: true, "9223372036854775807") == 201
    expect admin.get("/schemas/5").text_at("fields.0.scale") == "9223372036854775807"

    records: List<Record> = [
      :marker(3),
      frame(0, [0xFF; 8]),
      :marker(4),
      frame(0, [0xFF]),
      frame(0, [0]),
      :marker(5),
      frame(0, [0xFE]),
    ]
    expect send(add_sensor(admin, "north"), records).int_at("readings") == 4
    expect values_where(admin, "true") == [
      "18.446744073709551596553255926290448385",
      "-0.000000000000000000000000000000000001",
      "0.000000000000000000000000000000000000",
      "-18446744073709551614",
    ]
  })
}

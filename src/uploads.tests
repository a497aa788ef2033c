import keys
import server/scenarios { TestClient, anonymous }
import server/test_db
import ./fixtures { encode, frame, signed, unsigned }
import ./scenes { add_sensor, send, session_of, try_registering, with_new_key, with_server }

with scenarios, Keys, keys.KeyChecks = scenes.test_keys()

// Returns the admin, and the sensor "north".
fn set_up() -> (TestClient, TestClient) {
  admin = session_of("admin")
  expect try_registering(admin, 1, [unsigned("level", 8)]).status() == 201
  expect try_registering(admin, 2, [unsigned("mode", 3), signed("heat", 11, "0.25")]).status()
    == 201
  (admin, add_sensor(admin, "north"))
}

fn stored() -> List<Text> {
  test_db.rows("""
    select concat_ws(' ', sensor, extract(epoch from time)::bigint, version, field, raw, value)
    from reading order by id
    """)
    .map(row => row[0] else panic("it isn't null"))
}

test "a batch that switches versions stores its whole frames, and lists the others" {
  with_server(() => {
    (_, north) = set_up()
    same: List<u8> = [0b101_11111, 0b111011_00]
    reply = send(north, [
      frame(10, same),
      :marker(1),
      frame(11, same),
      :marker(2),
      frame(12, same[..1]),
      frame(4_294_967_295, same),
      :marker(3),
      frame(14, same),
    ])
    expect reply.int_at("frames") == 5 and reply.int_at("readings") == 3
    expect reply.json_at("rejected")
      == `[{"frame":0,"reason":"no_marker"},{"frame":2,"reason":"too_short"},`
        + `{"frame":4,"reason":"unknown_version"}]`
    expect stored() == [
      "north 11 1 level 191 191",
      "north 4294967295 2 mode 5 5",
      "north 4294967295 2 heat -5 -1.25",
    ]
  })
}

test "a malformed or empty batch stores nothing" {
  with_server(() => {
    (_, north) = set_up()
    good = encode([:marker(1), frame(1, [5])])
    expect north.call_with_bytes("POST", "/batches", good + [2, 0]).text_at("code") == "cut_short"
    expect north.call_with_bytes("POST", "/batches", good + [0]).text_at("code") == "unknown_tag"
    expect send(north, []).body == `{"frames":0,"readings":0,"rejected":[]}`
    expect stored() == []
  })
}

test "only a sensor's current key uploads, and it does nothing else" {
  with_server(() => {
    (admin, first_key) = set_up()
    (north, south) = (with_new_key(admin, "north"), add_sensor(admin, "south"))
    records: List<Record> = [:marker(1), frame(1, [5])]
    for stranger in [first_key, admin, anonymous()] {
      expect send(stranger, records).status() == 401
    }

    for path in ["/sensors", "/schemas", "/people"] { expect north.get(path).status() == 401 }
    expect send(north, records).status() == 200

    expect admin.delete("/sensors/north/key").status() == 204
    expect send(north, records).status() == 401
    expect send(south, records).status() == 200
    expect send(with_new_key(admin, "north"), records).status() == 200
    expect stored() == ["north 1 1 level 5 5", "south 1 1 level 5 5", "north 1 1 level 5 5"]
  })
}

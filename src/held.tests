import keys
import tasks
import server/scenarios { anonymous, set_peer, wait }
import ./fixtures { encode, frame, mixed_batch, t0 }
import ./scenes {
  held_frames, held_pairs, hire, register_late_fields, send, set_up_two_sensors, under_key,
  values_found, wait_for_decoding, with_server,
}

with scenarios, Keys, keys.KeyChecks = scenes.test_keys()

test "frames for a version that isn't registered are listed, oldest first" {
  with_server(() => {
    (admin, north, _) = set_up_two_sensors()
    expect send(north, mixed_batch()).body == `{"frames":4,"readings":2,"held":3,"rejected":[]}`
    expect values_found(admin, "") == ["5", "-1.25"]
    expect admin.get("/held").json_at("items")
      == `[{"sensor":"north","version":2,"waiting":3,"too_short":0,`
        + `"first":"2027-01-15T08:01:00.000Z","last":"2027-01-15T08:03:00.000Z"}]`
    expect admin.get("/held/north/2").json_at("items")
      == `[{"time":"2027-01-15T08:01:00.000Z","payload":"bfed4a","too_short":false},`
        + `{"time":"2027-01-15T08:02:00.000Z","payload":"2193ff","too_short":false},`
        + `{"time":"2027-01-15T08:03:00.000Z","payload":"bfec","too_short":false}]`

    page = admin.get("/held/north/2?limit=2")
    expect page.int_at("items.size") == 2 and page.text_at("items.1.payload") == "2193ff"
    rest = admin.get("/held/north/2?limit=2&after={page.text_at("next")}")
    expect rest.int_at("items.size") == 1 and rest.text_at("items.0.payload") == "bfec"
  })
}

test "an empty payload is held, but not a rejected frame or one in a refused batch" {
  with_server(() => {
    (admin, north, south) = set_up_two_sensors()
    reply = send(north, [
      frame(t0, [0xBF, 0xEC]),
      :marker(9),
      frame(t0, []),
      :marker(1),
      frame(t0, [0xBF]),
    ])
    expect reply.body
      == `{"frames":3,"readings":0,"held":1,"rejected":`
        + `[{"frame":0,"reason":"no_marker"},{"frame":2,"reason":"too_short"}]}`
    expect held_frames(admin, "north/9") == [""]

    expect south.call_with_bytes("POST", "/batches", encode(mixed_batch()) + [3]).status() == 400
    expect admin.get("/held/south/2").status() == 404
    expect held_pairs(admin) == ["north/9: 1 waiting, 0 too short"]
  })
}

test "pairs go by sensor and then by version, and tied frames by their order of upload" {
  with_server(() => {
    (admin, north, south) = set_up_two_sensors()
    latest: u32 = 4_294_967_295
    expect send(south, [:marker(65_535), frame(latest, [1]), :marker(0), frame(0, [2])]).status()
      == 200
    expect send(north, [:marker(10), frame(5, [9]), frame(5, [3]), :marker(3), frame(5, [4])])
        .status()
      == 200
    expect send(north, [:marker(10), frame(5, [9]), frame(4, [7]), frame(5, [1])]).status() == 200

    limit = each(1, 2, 100)
    expect held_pairs(admin, limit) == [
      "north/3: 1 waiting, 0 too short",
      "north/10: 5 waiting, 0 too short",
      "south/0: 1 waiting, 0 too short",
      "south/65535: 1 waiting, 0 too short",
    ]
    expect held_frames(admin, "north/10", limit) == ["07", "09", "03", "09", "01"]
    expect admin.get("/held").text_at("items.3.last") == "2106-02-07T06:28:15.000Z"
    expect admin.get("/held/south/65535").text_at("items.0.time") == "2106-02-07T06:28:15.000Z"
  })
}

test "anyone who's signed in can look, and a pair with no frames gets 404" {
  with_server(() => {
    (_, north, _) = set_up_two_sensors()
    expect send(north, mixed_batch()).status() == 200
    otto = hire("otto", "operator")
    for path in ["/held", "/held/north/2"] {
      expect otto.get(path).status() == 200
      expect north.get(path).status() == 401 and anonymous().get(path).status() == 401
    }

    for pair in ["north/1", "south/2", "nobody/2", "North/2", "north/65536", "north/x"] {
      expect otto.get("/held/{pair}").status() == 404
    }
  })
}

test "only an engineer discards a pair's frames, which are then never decoded" {
  with_server(() => {
    (admin, north, south) = set_up_two_sensors()
    (eve, otto) = (hire("eve", "engineer"), hire("otto", "operator"))
    for sensor in [north, south] { expect send(sensor, mixed_batch()).int_at("held") == 3 }
    for pair in ["north/2", "south/2"] { expect held_frames(otto, pair).size == 3 }
    expect otto.delete("/held/north/2").status() == 403
    expect north.delete("/held/north/2").status() == 401
    expect eve.delete("/held/north/2").status() == 204
    expect eve.delete("/held/north/2").status() == 404 and eve.get("/held/north/2").status() == 404

    expect eve.delete("/sensors/south/key").status() == 204
    register_late_fields(eve)
    wait_for_decoding(admin)
    decoded = values_found(otto, "sensor=south")
    expect values_found(otto, "sensor=north").size == 2 and decoded.size == 8
    expect held_pairs(otto) == ["south/2: 0 waiting, 1 too short"]

    expect eve.delete("/held/south/2").status() == 204
    expect held_pairs(otto) == [] and values_found(otto, "sensor=south") == decoded
  })
}

test "a discard leaves other versions' frames and later ones, even if it's repeated" {
  with_server(() => {
    (admin, north, _) = set_up_two_sensors()
    expect send(north, [:marker(2), frame(0, [1]), :marker(3), frame(0, [2])]).status() == 200
    retrying = under_key(admin, "once")
    expect retrying.delete("/held/north/4").status() == 404
    expect retrying.delete("/held/north/2").status() == 204
    expect send(north, [:marker(2), frame(0, [3])]).int_at("held") == 1
    expect retrying.delete("/held/north/2").status() == 204
    expect retrying.delete("/held/north/3").status() == 409
    expect held_frames(admin, "north/2") == ["03"] and held_frames(admin, "north/3") == ["02"]
  })
}

test "a discard is only a repeat under the same person's idempotency key, if that isn't empty" {
  with_server(() => {
    (admin, north, _) = set_up_two_sensors()
    for (by, is_repeat) in [
      (under_key(admin, "d"), false),
      (under_key(admin, "d"), true),
      (under_key(hire("eve", "engineer"), "d"), false),
      (under_key(admin, ""), false),
      (under_key(admin, ""), false),
    ] {
      expect send(north, [:marker(9), frame(t0, [7])]).int_at("held") == 1
      reply = by.delete("/held/north/9")
      expect reply.status() == 204
      if is_repeat {
        expect reply.header("x-already-done") == "1" and held_frames(admin, "north/9") == ["07"]
      } else {
        expect not reply.contains("x-already-done") and held_pairs(admin) == []
      }
    }
  })
}

test "a page after the last frame is empty, and only gets 404 once the pair has none" {
  with_server(() => {
    (admin, north, _) = set_up_two_sensors()
    expect send(north, [:marker(2), frame(0, []), frame(1, [1, 2, 3])]).status() == 200
    later = "/held/north/2?after={admin.get("/held/north/2?limit=1").text_at("next")}"
    register_late_fields(admin)
    wait_for_decoding(admin)
    expect admin.get(later).int_at("items.size") == 0
    expect admin.delete("/held/north/2").status() == 204
    expect admin.get(later).status() == 404
  })
}

test "no frame is decoded after a discard that raced with the decoding is answered" {
  set_time_limit(5m)
  with_server(() => {
    (admin, north, _) = set_up_two_sensors()
    expect send(north, mixed_batch()).status() == 200
    set_peer("sql", :slow(50ms))
    register_late_fields(admin)
    wait(100ms * each(0..16))
    statuses = tasks.map_index(2, _ => admin.delete("/held/north/2").status())
    at_discard = scenes.row_count("reading")
    wait(3s)
    expect statuses.sorted() == [204, 404] and held_pairs(admin) == []
    expect [2, 8].has(at_discard) and scenes.row_count("reading") == at_discard
  })
}

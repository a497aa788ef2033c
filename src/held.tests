import keys
import server/scenarios { anonymous }
import ./fixtures { encode, frame, mixed_batch, t0 }
import ./scenes { held_frames, held_pairs, hire, send, start_holding, values_found, with_server }

with scenarios, Keys, keys.KeyChecks = scenes.test_keys()

test "frames for a version that isn't registered are listed, oldest first" {
  with_server(() => {
    (admin, north, _) = start_holding()
    expect send(north, mixed_batch()).body == `{"frames":4,"readings":2,"held":3,"rejected":[]}`
    expect values_found(admin, "") == ["5", "-1.25"]
    expect admin.get("/held").json_at("items")
      == `[{"sensor":"north","version":2,"waiting":3,"too_short":0,`
        + `"first":"2027-01-15T08:01:00.000Z","last":"2027-01-15T08:03:00.000Z"}]`
    expect admin.get("/held/north/2").json_at("items")
      == `[{"time":"2027-01-15T08:01:00.000Z","payload":"bfed4a","too_short":false},`
        + `{"time":"2027-01-15T08:02:00.000Z","payload":"2193ff","too_short":false},`
        + `{"time":"2027-01-15T08:03:00.000Z","payload":"bfec","too_short":false}]`

    page = admin.get("/held/north/2?limit=2")
    expect page.int_at("items.size") == 2 and page.text_at("items.1.payload") == "2193ff"
    rest = admin.get("/held/north/2?limit=2&after={page.text_at("next")}")
    expect rest.int_at("items.size") == 1 and rest.text_at("items.0.payload") == "bfec"
  })
}

test "an empty payload is held, but not a rejected frame or one in a refused batch" {
  with_server(() => {
    (admin, north, south) = start_holding()
    reply = send(north, [
      frame(t0, [0xBF, 0xEC]),
      :marker(9),
      frame(t0, []),
      :marker(1),
      frame(t0, [0xBF]),
    ])
    expect reply.body
      == `{"frames":3,"readings":0,"held":1,"rejected":`
        + `[{"frame":0,"reason":"no_marker"},{"frame":2,"reason":"too_short"}]}`
    expect held_frames(admin, "north/9") == [""]

    expect south.call_with_bytes("POST", "/batches", encode(mixed_batch()) + [3]).status() == 400
    expect admin.get("/held/south/2").status() == 404
    expect held_pairs(admin) == ["north/9: 1 waiting, 0 too short"]
  })
}

test "pairs go by sensor and then by version, and tied frames by their order of upload" {
  with_server(() => {
    (admin, north, south) = start_holding()
    latest: u32 = 4_294_967_295
    expect send(south, [:marker(65_535), frame(latest, [1]), :marker(0), frame(0, [2])]).status()
      == 200
    expect send(north, [:marker(10), frame(5, [9]), frame(5, [3]), :marker(3), frame(5, [4])])
        .status()
      == 200
    expect send(north, [:marker(10), frame(5, [9]), frame(4, [7]), frame(5, [1])]).status() == 200

    limit = each(1, 2, 100)
    expect held_pairs(admin, limit) == [
      "north/3: 1 waiting, 0 too short",
      "north/10: 5 waiting, 0 too short",
      "south/0: 1 waiting, 0 too short",
      "south/65535: 1 waiting, 0 too short",
    ]
    expect held_frames(admin, "north/10", limit) == ["07", "09", "03", "09", "01"]
    expect admin.get("/held").text_at("items.3.last") == "2106-02-07T06:28:15.000Z"
    expect admin.get("/held/south/65535").text_at("items.0.time") == "2106-02-07T06:28:15.000Z"
  })
}

test "anyone who's signed in can look, and a pair with no frames gets 404" {
  with_server(() => {
    (_, north, _) = start_holding()
    expect send(north, mixed_batch()).status() == 200
    otto = hire("otto", "operator")
    for path in ["/held", "/held/north/2"] {
      expect otto.get(path).status() == 200
      expect north.get(path).status() == 401 and anonymous().get(path).status() == 401
    }

    for pair in ["north/1", "south/2", "nobody/2", "North/2", "north/65536", "north/x"] {
      expect otto.get("/held/{pair}").status() == 404
    }
  })
}

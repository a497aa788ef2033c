import keys
import server/scenarios { TestClient, becomes_true, kill, set_peer, wait }
import server/test_db
import ./batch { Record }
import ./fixtures { frame, mixed_batch, t0, unsigned }
import ./scenes {
  held_frames, held_pairs, register_late_fields, register_two_bytes, row_count, send,
  set_up_two_sensors, sheet_of, try_registering, under_key, values_found, wait_for_decoding,
  with_new_key, with_server,
}

with scenarios, Keys, keys.KeyChecks = scenes.test_keys()

const mixed_values: List<Text> = ["5", "-1.25", "5", "-1.25", "3.30", "1", "25.00", "10.23"]

fn register_byte(admin: TestClient, version: Int) {
  expect try_registering(admin, version, [unsigned("level", 8)]).status() == 201
}

test "held frames are decoded once their version is registered, and a short one stays" {
  with_server(() => {
    (admin, north, south) = set_up_two_sensors()
    retrying = under_key(north, "a")
    receipt = send(retrying, mixed_batch()).body
    register_late_fields(admin)
    wait_for_decoding(admin)

    expect send(retrying, mixed_batch()).body == receipt
    wait(3s)
    expect values_found(admin, "sensor=north") == mixed_values
    expect sheet_of(admin.get("/readings.csv?sensor=north"))[1..].map(row => row.join(" ")) == [
      "north mode 2027-01-15T08:00:00.000Z 5 5 1",
      "north heat 2027-01-15T08:00:00.000Z -1.25 -5 1",
      "north mode 2027-01-15T08:01:00.000Z 5 5 2",
      "north heat 2027-01-15T08:01:00.000Z -1.25 -5 2",
      "north volts 2027-01-15T08:01:00.000Z 3.30 330 2",
      "north mode 2027-01-15T08:02:00.000Z 1 1 2",
      "north heat 2027-01-15T08:02:00.000Z 25.00 100 2",
      "north volts 2027-01-15T08:02:00.000Z 10.23 1023 2",
    ]
    expect held_frames(admin, "north/2") == ["bfec too short"]

    expect send(south, mixed_batch()).body
      == `{"frames":4,"readings":8,"held":0,"rejected":[{"frame":2,"reason":"too_short"}]}`
    expect admin.get("/held").json_at("items")
      == `[{"sensor":"north","version":2,"waiting":0,"too_short":1,`
        + `"first":"2027-01-15T08:03:00.000Z","last":"2027-01-15T08:03:00.000Z"}]`
  })
}

test "only the registered version's frames are decoded, and ties keep their order" {
  with_server(() => {
    (admin, north, _) = set_up_two_sensors()
    records: List<Record> = [
      :marker(10),
      frame(t0, [1]),
      frame(t0, [2]),
      :marker(3),
      frame(t0, [3]),
    ]
    expect send(north, records).int_at("held") == 3
    register_byte(admin, 10)
    wait(3s)
    expect values_found(admin, "sensor=north") == ["1", "2"]
    expect held_pairs(admin) == ["north/3: 1 waiting, 0 too short"]
  })
}

test "a held frame's readings come before those of a later upload that was decoded first" {
  with_server(() => {
    (admin, north, _) = set_up_two_sensors()
    expect send(north, [:marker(2), frame(t0, [1, 2]), frame(t0, [3, 4])]).int_at("held") == 2
    register_two_bytes(admin)
    expect send(north, [:marker(2), frame(t0, [5, 6])]).int_at("readings") == 2
    expect values_found(admin, "") == ["5", "6"]

    wait_for_decoding(admin)
    expect values_found(admin, "limit=1") == ["1", "2", "3", "4", "5", "6"]
  })
}

test "frames with the most fields each have room for their readings' ids" {
  with_server(() => {
    (admin, north, _) = set_up_two_sensors()
    size = versions.max_fields
    payloads = [List.filled(size, u8(1)), List.filled(size, u8(2))]
    expect send(north, [:marker(2), frame(t0, payloads[0]), frame(t0, payloads[1])]).status() == 200
    expect try_registering(admin, 2, List.filled_by(size, at => unsigned("f{at}", 8))).status()
      == 201
    wait_for_decoding(admin)
    expect sheet_of(admin.get("/readings.csv"))[1..].map(row => "{row[1]}={row[3]}")
      == List.filled_by(2 * size, at => "f{at % size}={1 + at / size}")
  })
}

test "a sensor's frames are decoded after its key is revoked or replaced" {
  with_server(() => {
    (admin, north, south) = set_up_two_sensors()
    for sensor in [north, south] { expect send(sensor, mixed_batch()).int_at("held") == 3 }
    _ = with_new_key(admin, "north")
    expect admin.delete("/sensors/south/key").status() == 204
    register_late_fields(admin)
    wait_for_decoding(admin)
    for name in ["north", "south"] { expect values_found(admin, "sensor={name}") == mixed_values }
  })
}

test "more short frames than a turn takes don't cost the later ones their readings" {
  with_server(() => {
    (admin, north, _) = set_up_two_sensors()
    short = List.filled(frames_per_turn + 1, frame(0, []))
    expect send(north, [:marker(2)] + short + [frame(1, [7])]).status() == 200
    register_byte(admin, 2)
    wait_for_decoding(admin)
    expect values_found(admin, "") == ["7"]
    expect held_pairs(admin) == ["north/2: 0 waiting, {short.size} too short"]
  })
}

test "a long backlog holds up neither a later version nor its sensor's four uploads" {
  with_server(() => {
    (admin, north, _) = set_up_two_sensors()
    long = List.filled(30 * frames_per_turn, frame(0, []))
    expect send(north, [:marker(2)] + long + [:marker(3), frame(1, [7])]).status() == 200
    set_peer("sql", :slow(50ms))
    register_byte(admin, 2)
    wait(2s)
    register_byte(admin, 3)
    expect becomes_true(3s, () => values_found(admin, "") == ["7"])
    expect tasks.map_index(4, _ => send(north, [:marker(3), frame(2, [8])]).status())
      == [200, 200, 200, 200]
    expect not held_pairs(admin)[0].contains(": 0 waiting")
  })
}

test "no frame is left waiting if its upload and the registration overlap" {
  with_server(() => {
    (admin, north, _) = set_up_two_sensors()
    set_peer("sql", :slow(10ms))
    lead = each(-80ms, -60ms, -40ms, -20ms, 0ms, 20ms, 40ms, 60ms, 80ms)
    (receipt, _) = tasks.all(
      () => {
        wait(max(-lead, 0s))
        send(north, mixed_batch())
      },
      () => {
        wait(max(lead, 0s))
        register_late_fields(admin)
      },
    )
    expect [(3, 2), (0, 8)].has((receipt.int_at("held"), receipt.int_at("readings")))
    wait_for_decoding(admin)
    expect values_found(admin, "") == mixed_values
  })
}

test "decoding goes on at once after a kill or a long outage" {
  with_server(() => {
    (admin, north, _) = set_up_two_sensors()
    expect send(north, mixed_batch()).status() == 200
    register_late_fields(admin)
    expect row_count("reading") == 2
    if each(true, false) {
      kill()
      scenarios.start([])
    } else {
      set_peer("sql", :down)
      wait(5m)
      set_peer("sql", :ok)
    }

    wait(5s)
    expect values_found(admin, "") == mixed_values
  })
}

fn check_decoding_with_faults(replay: Str) {
  with_server(() => {
    (admin, north, _) = set_up_two_sensors()
    expect send(north, mixed_batch()).status() == 200
    register_late_fields(admin)
    simulate(replay: replay, () => wait(1.5s))
    state = test_db.rows("select (select count(*) from reading) || ' ' || count(*) from held_frame")
    expect state == [["2 3"]] or state == [["8 1"]]

    expect becomes_true(2m, () => row_count("held_frame") == 1)
    expect becomes_true(5m, () => admin.get("/held").end is :status(200))
    expect values_found(admin, "") == mixed_values
    expect held_frames(admin, "north/2") == ["bfec too short"]
  })
}

test "whatever fails, each held frame is decoded once, or is still held" {
  set_time_limit(5m)
  check_decoding_with_faults(replay: "")
}

test "the server starts again after a power loss, even if its connections are reset meanwhile" {
  check_decoding_with_faults(
    "random_fault(step, 1), random_fault(step, 8), random_fault(step, 9), order(4083677472), dice(215613)"
  )
}

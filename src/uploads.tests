import keys
import tasks
import server/scenarios { Reply, TestClient, anonymous, becomes_true, move_clock, set_peer, wait }
import server/test_db
import ./fixtures { encode, frame, signed, t0, unsigned }
import ./scenes {
  add_sensor, register_two_bytes, send, session_of, set_up_two_sensors, try_registering, under_key,
  wait_for_decoding, with_new_key, with_server,
}

with scenarios, Keys, keys.KeyChecks = scenes.test_keys()

// Returns the admin, and the sensor "north".
fn set_up() -> (TestClient, TestClient) {
  admin = session_of("admin")
  expect try_registering(admin, 1, [unsigned("level", 8)]).status() == 201
  expect try_registering(admin, 2, [unsigned("mode", 3), signed("heat", 11, "0.25")]).status()
    == 201
  (admin, add_sensor(admin, "north"))
}

fn stored() -> List<Text> {
  test_db.rows("""
    select concat_ws(' ', sensor, extract(epoch from time)::bigint, version, field, raw, value)
    from reading order by id
    """)
    .map(row => row[0] else panic("it isn't null"))
}

fn held() -> List<Text> {
  test_db.rows("""
    select concat_ws(' ', sensor, unix_seconds, version, encode(payload, 'hex'))
    from held_frame order by id
    """)
    .map(row => row[0] else panic("it isn't null"))
}

test "a batch that switches versions stores its whole frames, and holds or lists the others" {
  with_server(() => {
    (_, north) = set_up()
    same: List<u8> = [0b101_11111, 0b111011_00]
    reply = send(north, [
      frame(10, same),
      :marker(1),
      frame(11, same),
      :marker(2),
      frame(12, same[..1]),
      frame(4_294_967_295, same),
      :marker(3),
      frame(14, same),
    ])
    expect reply.int_at("frames") == 5 and reply.int_at("readings") == 3
    expect reply.json_at("rejected")
      == `[{"frame":0,"reason":"no_marker"},{"frame":2,"reason":"too_short"}]`
    expect reply.int_at("held") == 1 and held() == ["north 14 3 bfec"]
    expect stored() == [
      "north 11 1 level 191 191",
      "north 4294967295 2 mode 5 5",
      "north 4294967295 2 heat -5 -1.25",
    ]
  })
}

test "a batch that names many versions has each frame decoded with its own" {
  count = each([20, 21, 45])
  with_server(() => {
    (admin, north) = set_up()
    var records = List<Record>()
    for n in 0..count {
      version = 200 - 2 * n
      expect try_registering(admin, version, [unsigned("f{version}", 8)]).status() == 201
      records.extend([:marker(version), frame(0, [7]), :marker(version + 1), frame(0, [7])])
    }

    expect send(north, records).int_at("held") == count
    expect held() == List.filled_by(count, n => "north 0 {201 - 2 * n} 07")
    expect stored() == List.filled_by(count, n => "north 0 {200 - 2 * n} f{200 - 2 * n} 7 7")
  })
}

test "a malformed or empty batch stores nothing" {
  with_server(() => {
    (_, north) = set_up()
    good = encode([:marker(1), frame(1, [5]), :marker(3), frame(2, [6])])
    expect north.call_with_bytes("POST", "/batches", good + [2, 0]).text_at("code") == "cut_short"
    expect north.call_with_bytes("POST", "/batches", good + [0]).text_at("code") == "unknown_tag"
    expect send(north, []).body == `{"frames":0,"readings":0,"held":0,"rejected":[]}`
    expect stored() == [] and held() == []
  })
}

test "a malformed batch's refusal says where the bad record starts" {
  with_server(() => {
    (admin, north, _) = set_up_two_sensors()
    register_two_bytes(admin)
    good = encode([:marker(2), frame(t0, [9, 1])])
    unknown = north.call_with_bytes("POST", "/batches", good + [3])
    expect unknown.status() == 400 and unknown.text_at("code") == "unknown_tag"
    expect unknown.text_at("error") == "byte 12 starts neither a marker nor a frame"

    short = north.call_with_bytes("POST", "/batches", good + [1, 0])
    expect short.status() == 400 and short.text_at("code") == "cut_short"
    expect short.text_at("error") == "the batch ends inside the record at byte 12"
  })
}

test "only a sensor's current key uploads, and it does nothing else" {
  with_server(() => {
    (admin, first_key) = set_up()
    (north, south) = (with_new_key(admin, "north"), add_sensor(admin, "south"))
    records: List<Record> = [:marker(1), frame(1, [5])]
    for stranger in [first_key, admin, anonymous()] {
      expect send(stranger, records).status() == 401
    }

    for path in ["/sensors", "/schemas", "/people"] { expect north.get(path).status() == 401 }
    expect send(north, records).status() == 200

    expect admin.delete("/sensors/north/key").status() == 204
    expect send(north, records).status() == 401
    expect send(south, records).status() == 200
    expect send(with_new_key(admin, "north"), records).status() == 200
    expect stored() == ["north 1 1 level 5 5", "south 1 1 level 5 5", "north 1 1 level 5 5"]
  })
}

const two_frames: List<Record> = [:marker(1), frame(1, [5]), frame(2, [6])]
const two_readings: List<Text> = ["north 1 1 level 5 5", "north 2 1 level 6 6"]

test "a batch is stored whole and once, whatever fails before its retry" {
  set_time_limit(5m)
  with_server(() => {
    north = under_key(set_up().1, "batch-1")
    records = two_frames + [:marker(3), frame(3, [7])]
    whole: List<Text> = two_readings + ["north 3 3 07"]
    first = simulate(() => send(north, records))
    kept = stored() + held()
    expect kept == whole or (kept == [] and first.end is not :status(200))
    expect becomes_true(5m, () => send(north, records).end is :status(200))
    expect stored() + held() == whole
  })
}

test "a retry isn't stored again, even at the same time or with the next key" {
  with_server(() => {
    (admin, north) = set_up()
    retrying = under_key(north, "batch-1")
    expect tasks.map_index(3, _ => send(retrying, two_frames).int_at("readings")) == [2, 2, 2]

    next = under_key(with_new_key(admin, "north"), "batch-1")
    expect send(next, two_frames).int_at("readings") == 2
    expect stored() == two_readings
  })
}

test "sensors that upload at once each get their own readings" {
  with_server(() => {
    (admin, north) = set_up()
    clients = [north, add_sensor(admin, "south"), add_sensor(admin, "west")]
    statuses = tasks.map_index(3, i => {
      send(under_key(clients[i], "same"), [:marker(1), frame(1, [u8(i)])]).status()
    })

    expect statuses == [200, 200, 200]
    expect stored().sorted() == ["north 1 1 level 0 0", "south 1 1 level 1 1", "west 1 1 level 2 2"]
  })
}

test "an upload that races with a revocation is stored before that's answered, or never" {
  set_time_limit(5m)
  with_server(() => {
    (admin, north) = set_up()
    set_peer("sql", :slow(10ms))
    lead = each(-60ms, -40ms, -30ms, -20ms, -10ms, 0ms, 10ms, 20ms, 30ms, 60ms)
    (status, at_revocation) = tasks.all(
      () => {
        wait(max(-lead, 0s))
        send(north, two_frames).status()
      },
      () => {
        wait(max(lead, 0s))
        expect admin.delete("/sensors/north/key").status() == 204
        stored()
      },
    )
    expect stored() == at_revocation
    expect (status, at_revocation) == (200, two_readings) or (status, at_revocation) == (401, [])
  })
}

test "an upload whose key is revoked during a slow body gets 503, and stores and holds nothing" {
  with_server(() => {
    (admin, north) = set_up()
    records = two_frames + [:marker(3), frame(3, [7])]
    (reply, _) = tasks.all(
      () => send(north.with_slow_body(10s), records),
      () => {
        wait(1s)
        expect admin.delete("/sensors/north/key").status() == 204
      },
    )
    expect reply.status() == 503 and reply.header("retry-after") != ""
    expect send(north, records).status() == 401
    expect stored() == [] and held() == []
  })
}

test "a different batch under a used idempotency key is refused, and not taken for a retry" {
  with_server(() => {
    (_, north) = set_up()
    other: List<Record> = [:marker(1), frame(1, [5]), frame(2, [7])]
    receipt = send(under_key(north, "batch-1"), two_frames).body
    refusal = send(under_key(north, "batch-1"), other)
    expect refusal.status() == 409 and refusal.text_at("code") == "key_reused"
    expect send(under_key(north, "batch-1"), two_frames).body == receipt
    expect stored() == two_readings

    expect send(under_key(north, "batch-2"), other).int_at("readings") == 2
    expect stored() == two_readings + ["north 1 1 level 5 5", "north 2 1 level 7 7"]
  })
}

test "of two batches that race under one idempotency key, just the one that's accepted is stored" {
  with_server(() => {
    north = under_key(set_up().1, "batch-1")
    statuses = simulate(only: [], () => {
      tasks.map_index(2, i => send(north, [:marker(1), frame(1, [u8(i)])]).status())
    })

    expect statuses.sorted() == [200, 409]
    winner = statuses.find(200) else panic("one was accepted")
    expect stored() == ["north 1 1 level {winner} {winner}"]
  })
}

test "a retry isn't stored again after a revocation and a new key" {
  with_server(() => {
    (admin, north) = set_up()
    receipt = send(under_key(north, "batch-1"), two_frames).body
    expect admin.delete("/sensors/north/key").status() == 204
    expect send(under_key(north, "batch-1"), two_frames).status() == 401

    expect send(under_key(with_new_key(admin, "north"), "batch-1"), two_frames).body == receipt
    expect stored() == two_readings
  })
}

test "a sensor outlasts the engineer who issued its key" {
  with_server(() => {
    (admin, _) = set_up()
    south = add_sensor(scenes.hire("eve", "engineer"), "south")
    expect admin.delete("/people/{admin.get("/people").text_at("items.1.id")}").status() == 204
    expect send(under_key(south, "batch-1"), two_frames).int_at("readings") == 2

    // Someone else can still replace that key, which ends it and keeps its retries.
    next = with_new_key(admin, "south")
    expect send(south, two_frames).status() == 401
    expect send(under_key(next, "batch-1"), two_frames).int_at("readings") == 2
    expect stored() == ["south 1 1 level 5 5", "south 2 1 level 6 6"]
  })
}

test "a retry gets the first receipt and holds no more, so a rejected frame needs a new key" {
  with_server(() => {
    (_, north) = set_up()
    records: List<Record> = [frame(2, [6]), :marker(1), frame(1, [5]), :marker(3), frame(3, [7])]
    receipt = send(under_key(north, "batch-1"), records).body
    expect send(under_key(north, "batch-1"), records).body == receipt
    expect send(under_key(north, "batch-2"), [:marker(1), frame(2, [6])]).int_at("readings") == 1
    expect stored() == ["north 1 1 level 5 5", "north 2 1 level 6 6"]
    expect held() == ["north 3 3 07"]
  })
}

test "a batch is only taken for a retry if it has a key, which lasts for a day" {
  with_server(() => {
    (_, north) = set_up()
    for sensor in [
      north,
      north,
      under_key(north, ""),
      under_key(north, ""),
      under_key(north, "1"),
    ] {
      expect send(sensor, two_frames).status() == 200
    }

    expect stored().size == 10
    move_clock(23h + 59m)
    expect send(under_key(north, "1"), two_frames).header("x-already-done") == "1"
    expect stored().size == 10
    move_clock(2m)
    expect send(under_key(north, "1"), two_frames).status() == 200
    expect stored().size == 12
  })
}

test "a batch that was refused doesn't use up its idempotency key" {
  with_server(() => {
    north = under_key(set_up().1, "batch-1")
    expect north.call_with_bytes("POST", "/batches", encode(two_frames)[..9]).status() == 400
    expect send(north, two_frames).status() == 200
    expect stored() == two_readings
  })
}

// ## Four uploads at a time

const one_frame: List<Record> = [:marker(1), frame(0, [0])]

// A connection to a slow database takes long to open, so without this, an upload that got an open
// one could end before those that started with it had begun.
fn open_connections(sensor: TestClient) {
  set_peer("sql", :slow(500ms))
  _ = tasks.map_index(8, _ => sensor.get("/sensors"))
  set_peer("sql", :ok)
}

// Starts `meanwhile` while four of this sensor's uploads wait for a slow database. Returns its
// reply, and whether that came before any of theirs.
fn beside_four_uploads(sensor: TestClient, meanwhile: concurrent fn() -> Reply) -> (Reply, Bool) {
  set_peer("sql", :slow(500ms))
  (ends, (reply, replied_at)) = tasks.all(
    () => tasks.map_index(4, _ => {
      expect send(sensor, one_frame).status() == 200
      Clock.monotonic()
    }),
    () => {
      wait(1s)
      (meanwhile(), Clock.monotonic())
    },
  )

  set_peer("sql", :ok)
  (reply, ends.all(end => replied_at < end))
}

test "a sensor's fifth upload at once is told to come back, and another sensor's is stored" {
  with_server(() => {
    (admin, north) = set_up()
    open_connections(north)
    (refusal, is_first) = beside_four_uploads(north, () => send(under_key(north, "b5"), two_frames))
    expect refusal.status() == 429
    expect refusal.header("retry-after") == "1" and is_first
    expect stored().size == 4

    expect send(under_key(north, "b5"), two_frames).int_at("readings") == 2
    expect stored()[4..] == two_readings

    south = add_sensor(admin, "south")
    expect beside_four_uploads(north, () => send(south, two_frames)).0.int_at("readings") == 2
  })
}

fn expect_room_for_just_four(sensor: TestClient) {
  before = stored().size
  open_connections(sensor)
  set_peer("sql", :slow(500ms))
  statuses = tasks.map_index(6, _ => send(sensor, one_frame).status())
  set_peer("sql", :ok)
  expect statuses.sorted() == [200, 200, 200, 200, 429, 429]
  expect stored().size == before + 4
}

type Ending = stored | repeated | malformed | key_reused | hung_up | timed_out | database_lost

test "an upload that has ended doesn't count, however it ended" {
  ending = each(Ending.all)
  with_server(() => {
    (_, north) = set_up()
    expect send(under_key(north, "used"), one_frame).status() == 200
    for _ in 0..5 {
      match ending {
        :stored => expect send(north, one_frame).status() == 200
        :repeated => expect send(under_key(north, "used"), one_frame).status() == 200
        :malformed => expect north.call_with_bytes("POST", "/batches", [0]).status() == 400
        :key_reused => expect send(under_key(north, "used"), two_frames).status() == 409
        :hung_up | :timed_out | :database_lost => {
          set_peer("sql", :slow(500ms))
          (reply, _) = tasks.all(
            () => send(north.with_timeout(if ending is :hung_up { 2s } else { 2m }), one_frame),
            () => {
              wait(2s)
              if ending is :timed_out { set_peer("sql", :stall) }
              if ending is :database_lost { set_peer("sql", :down) }
            },
          )
          expect reply.end is not :status(200 | 429)
          set_peer("sql", :ok)
          wait(1m)
        }
      }
    }

    expect_room_for_just_four(north)
  })
}

test "whatever fails during a sensor's uploads, it has room for four afterward" {
  set_time_limit(5m)
  with_server(() => {
    (_, north) = set_up()
    _ = simulate(() => tasks.map_index(5, _ => send(north, one_frame).end))
    wait(2m)
    expect becomes_true(5m, () => send(north, one_frame).end is :status(200))
    expect_room_for_just_four(north)
  })
}

test "an upload whose body is still arriving doesn't count" {
  with_server(() => {
    (_, north) = set_up()
    (statuses, _) = tasks.all(
      () => tasks.map_index(5, i => send(north.with_slow_body(40s + 1s * i), two_frames).status()),
      () => {
        wait(1s)
        expect_room_for_just_four(north)
        expect stored().size == 4
      },
    )
    expect statuses == [200, 200, 200, 200, 200]
  })
}

test "a key that was ended gets 401, even while the next key has four uploads under way" {
  with_server(() => {
    (admin, lost) = set_up()
    open_connections(lost)

    // This one is let in before the revocation, and its body ends during the next key's four.
    (began_in_time, _) = tasks.all(
      () => send(lost.with_slow_body(2.5s), two_frames),
      () => {
        wait(100ms)
        expect admin.delete("/sensors/north/key").status() == 204
        north = with_new_key(admin, "north")
        expect beside_four_uploads(north, () => send(lost, two_frames)).0.status() == 401
      },
    )
    expect began_in_time.status() == 401
    expect stored().size == 4
  })
}

// ## A thousand versions at most

// Registering each by its own request would take much longer.
const versions_1000_to_2000: Sql = """
  insert into schema_version
  select n, '[\{"name": "level", "width": 8, "signed": false, "scale": "1"}]'
  from generate_series(1000, 2000) n
  """

fn markers(first: Int, count: Size) -> List<Record> {
  List.filled_by(count, n => Record.marker(first + n))
}

test "a batch that names over 1,000 registered versions is refused whole" {
  scenes.with_rows([versions_1000_to_2000], () => {
    north = under_key(add_sensor(session_of("admin"), "north"), "batch-1")
    records = markers(1000, 1_001) + [frame(t0, [7]), :marker(9), frame(t0, [7])]
    refusal = send(north, records)
    expect refusal.status() == 413 and refusal.text_at("code") == "too_many_versions"
    expect stored() == [] and held() == []

    expect send(north, records[1..]).body == `{"frames":2,"readings":1,"held":1,"rejected":[]}`
    repeated = List.filled(5_000, Record.marker(1000)) + [frame(t0, [7])]
    expect send(under_key(north, "batch-2"), repeated).int_at("readings") == 1
  })
}

test "a batch is refused first for its form, then for its versions and then for its readings" {
  scenes.with_rows([versions_1000_to_2000], () => {
    (admin, north, _) = set_up_two_sensors()
    expect try_registering(admin, 3, List.filled_by(500, n => unsigned("f{n}", 1))).status() == 201
    too_many_readings = encode([Record.marker(3)] + List.filled(201, frame(t0, [0; 63])))
    over_both_limits = encode(markers(1000, 1_000)) + too_many_readings
    for (bytes, status, code) in [
      (too_many_readings, 413, "too_many_readings"),
      (over_both_limits, 413, "too_many_versions"),
      (over_both_limits + [3], 400, "unknown_tag"),
    ] {
      refusal = north.call_with_bytes("POST", "/batches", bytes)
      expect refusal.status() == status and refusal.text_at("code") == code
    }
  })
}

test "a retry gets its first reply, even if a registration has since put the batch over the limit" {
  scenes.with_rows([versions_1000_to_2000], () => {
    (admin, north, _) = set_up_two_sensors()
    records = markers(1000, 1_000) + [:marker(9), frame(t0, [7])]
    first = send(under_key(north, "k"), records)
    expect first.status() == 200
      and first.body == `{"frames":1,"readings":0,"held":1,"rejected":[]}`
    expect try_registering(admin, 9, [unsigned("level", 8)]).status() == 201
    wait_for_decoding(admin)

    retry = send(under_key(north, "k"), records)
    expect retry.status() == 200 and retry.body == first.body
    expect retry.header("x-already-done") == "1"
    refusal = send(under_key(north, "new"), records)
    expect refusal.status() == 413 and refusal.text_at("code") == "too_many_versions"
    expect stored() == ["north {t0} 9 level 7 7"]
  })
}

type NearLimit = Int where 999 <= it <= 1_001
type Unregistered = Int where 0 <= it <= 10_000
type Repeats = Int where 1 <= it <= 10

test "only the different registered versions that a batch names count toward its limit" (
  registered: NearLimit,
  repeats: Repeats,
  unregistered: Unregistered,
) {
  set_time_limit(5m)
  scenes.with_rows([versions_1000_to_2000], () => {
    var records = markers(3000, unregistered)
    for _ in 0..repeats { records.append(markers(1000, registered)) }
    reply = send(add_sensor(session_of("admin"), "north"), records + [frame(t0, [7])])
    expect (reply.status(), stored().size) == if registered > 1_000 { (413, 0) } else { (200, 1) }
  })
}

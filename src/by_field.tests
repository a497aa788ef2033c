// The download that has a column for each field.
import keys
import server/scenarios { TestClient, anonymous }
import ./batch { Record }
import ./fixtures { frame, signed, t0, unsigned }
import ./scenes {
  add_sensor, hire, register_late_fields, register_two_bytes, send, set_up_two_sensors, sheet_of,
  try_registering, try_saving, wait_for_decoding, with_server,
}

with scenarios, Keys, keys.KeyChecks = scenes.test_keys()

// In version 2, these are 5, -1.25 and 3.30, and 1, 25.00 and 10.23.
const cold: List<u8> = [0xBF, 0xED, 0x4A]
const warm: List<u8> = [0x21, 0x93, 0xFF]

const header = "sensor,time,mode,heat,volts"

fn north_batch() -> List<Record> {
  [:marker(1), frame(t0, [0xBF, 0xEC]), :marker(2), frame(t0 + 120, warm), frame(t0 + 60, cold)]
}

// Registers version 2 as well, and returns the admin and the sensors "north" and "south".
fn start() -> (TestClient, TestClient, TestClient) {
  (admin, north, south) = set_up_two_sensors()
  register_late_fields(admin)
  (admin, north, south)
}

// Returns an operator.
fn upload_both() -> TestClient {
  (_, north, south) = start()
  expect send(south, [:marker(2), frame(t0 + 60, warm)]).status() == 200
  expect send(north, north_batch()).status() == 200
  hire("otto", "operator")
}

fn lines_of(by: TestClient, version: Int, query: Str = "") -> List<Text> {
  sheet_of(by.get("/schemas/{version}/readings.csv?{query}")).map(cells => cells.join(","))
}

test "a version's download has a column for each field, and a row for each frame" {
  with_server(() => {
    otto = upload_both()
    reply = otto.get("/schemas/2/readings.csv")
    expect reply.header("content-type") == "text/csv; charset=utf-8"
    expect reply.header("content-disposition").contains(`"readings-2.csv"`)
    expect reply.body.starts_with("\u{feff}")
    expect lines_of(otto, 2) == [
      header,
      "north,2027-01-15T08:01:00.000Z,5,-1.25,3.30",
      "south,2027-01-15T08:01:00.000Z,1,25.00,10.23",
      "north,2027-01-15T08:02:00.000Z,1,25.00,10.23",
    ]

    expect lines_of(otto, 1) == ["sensor,time,mode,heat", "north,2027-01-15T08:00:00.000Z,5,-1.25"]
  })
}

test "conditions empty the cells that don't meet them, and leave the columns" {
  with_server(() => {
    otto = upload_both()
    id = try_saving(otto, "high", "value > 4").int_at("id")
    for query in ["filter={"value > 4".percent_encode()}", "saved={id}"] {
      expect lines_of(otto, 2, query) == [
        header,
        "north,2027-01-15T08:01:00.000Z,5,,",
        "south,2027-01-15T08:01:00.000Z,,25.00,10.23",
        "north,2027-01-15T08:02:00.000Z,,25.00,10.23",
      ]
    }

    expect lines_of(otto, 2, "sensor=north&field=volts&to=2027-01-15T08:02:00Z")
      == [header, "north,2027-01-15T08:01:00.000Z,,,3.30"]
    expect lines_of(otto, 2, "filter={"version = 1".percent_encode()}") == [header]
    expect lines_of(otto, 2, "field=wind") == [header]
  })
}

test "a slip, a sensor, a stranger and an unregistered version are refused" {
  with_server(() => {
    (admin, north, _) = start()
    for (query, name) in [("sensr=north", "sensr"), ("sensor=", "sensor"), ("limit=1", "limit")] {
      refusal = admin.get("/schemas/2/readings.csv?{query}")
      expect refusal.status() == 400 and refusal.text_at("field") == name
    }

    for query in ["version=1", "after=", "filter=colour", "from=yesterday", "sensor=%00"] {
      expect admin.get("/schemas/2/readings.csv?{query}").status() == 400
    }

    expect north.get("/schemas/2/readings.csv").status() == 401
    expect anonymous().get("/schemas/2/readings.csv").status() == 401
    for version in ["9", "65536", "two"] {
      expect admin.get("/schemas/{version}/readings.csv").status() == 404
    }
  })
}

test "a slip gets 400 even if the version isn't registered" {
  with_server(() => {
    (admin, _, _) = start()
    for (query, status) in [("sensor=north", 404), ("sensr=north", 400), ("filter=colour", 400)] {
      expect admin.get("/schemas/9/readings.csv?{query}").status() == status
    }
  })
}

test "a version with held frames has no download until it's registered" {
  with_server(() => {
    (admin, north, _) = set_up_two_sensors()
    expect send(north, north_batch()).int_at("held") == 2
    expect admin.get("/schemas/2/readings.csv").status() == 404

    register_late_fields(admin)
    wait_for_decoding(admin)
    expect lines_of(admin, 2) == [
      header,
      "north,2027-01-15T08:01:00.000Z,5,-1.25,3.30",
      "north,2027-01-15T08:02:00.000Z,1,25.00,10.23",
    ]
  })
}

test "names are marked in the header too, and a field may be called time" {
  with_server(() => {
    (admin, _, _) = set_up_two_sensors()
    bytes = ["time", "=a", "wind, gust", "007"].map(name => unsigned(name, 8))
    expect try_registering(admin, 3, bytes + [signed("tiny", 64, "1e-36")]).status() == 201
    payload: List<u8> = [1, 2, 3, 4] + List.filled(8, u8(0xFF))
    expect send(add_sensor(admin, "oct-1"), [:marker(3), frame(t0, payload)]).status() == 200

    tiny = "-0.000000000000000000000000000000000001"
    expect sheet_of(admin.get("/schemas/3/readings.csv")) == [
      ["sensor", "time", "time", "'=a", "wind, gust", "'007", "tiny"],
      ["'oct-1", "2027-01-15T08:00:00.000Z", "1", "2", "3", "4", tiny],
    ]

    expect try_registering(admin, 4, [unsigned("sensor", 1), unsigned("mar-12", 1)]).status() == 201
    expect lines_of(admin, 4) == ["sensor,time,sensor,'mar-12"]
  })
}

test "a row stays whole where a page ends inside it" {
  set_time_limit(5m)
  with_server(() => {
    (admin, north, south) = start()
    frames = List.filled_by(6_000, at => frame(t0 + u32(at), cold))
    for sensor in [south, north] {
      expect send(sensor, [Record.marker(2)] + frames).status() == 200
    }

    expected = List.filled_by(12_000, at => {
      sensor = if at % 2 == 0 { "north" } else { "south" }
      "{sensor},{Moment.from_seconds(Int(t0) + at / 2)},5,-1.25,3.30"
    })

    expect lines_of(admin, 2)[1..] == expected
  })
}

// ## Frames of one second

test "frames of one sensor and time get a row each, in order of upload, so that none is lost" {
  with_server(() => {
    (admin, north, _) = set_up_two_sensors()
    expect send(north, [:marker(2), frame(t0, cold)]).int_at("held") == 1
    register_late_fields(admin)
    expect send(north, [:marker(2), frame(t0, warm)]).status() == 200
    wait_for_decoding(admin)

    row = "north,2027-01-15T08:00:00.000Z"
    expect lines_of(admin, 2)[1..] == ["{row},5,-1.25,3.30", "{row},1,25.00,10.23"]

    expect lines_of(admin, 2, "filter={"value > 4".percent_encode()}")[1..]
      == ["{row},5,,", "{row},,25.00,10.23"]

    // A batch that's sent twice is stored twice.
    expect send(north, [:marker(2), frame(t0, warm)]).status() == 200
    expect lines_of(admin, 2)[2..] == ["{row},1,25.00,10.23", "{row},1,25.00,10.23"]
  })
}

type Arrival = one_batch | three_batches | first_held

test "a filter doesn't put two frames' values in one row" {
  arrival = each(Arrival.all)
  with_server(() => {
    (admin, north, _) = set_up_two_sensors()
    var frames: List<Record> = [frame(t0, [9, 1]), frame(t0, [2, 8]), frame(t0, [3, 3])]
    if arrival is :first_held {
      expect send(north, [:marker(2), frames.remove(0)]).int_at("held") == 1
    }

    register_two_bytes(admin)
    wait_for_decoding(admin)
    for batch in frames.chunks(if arrival is :three_batches { 1 } else { 3 }) {
      expect send(north, [Record.marker(2)] + batch).status() == 200
    }

    row = "north,2027-01-15T08:00:00.000Z"
    expect lines_of(admin, 2)[1..] == ["{row},9,1", "{row},2,8", "{row},3,3"]
    expect lines_of(admin, 2, "filter={"value > 4".percent_encode()}")[1..]
      == ["{row},9,", "{row},,8"]
  })
}

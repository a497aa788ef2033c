// A sensor uploads a batch, and its readings are stored in one transaction.
import error
import json { Json }
import sql { Row }
import server/db { Tx }
import server/http
import server/verbs { Verbs }
import ./access { Sensor }
import ./batch { Record }
import ./decoder { Outcome, Rejection }
import ./versions

pub fn add_routes(edit router: http.Router<Text>) {
  // A sensor on a poor link may hang up before its reply, and its batch should still be stored.
  router.with(http.Options { caller_kinds: ["device"], slow: :finish }, group => {
    group.change("POST /batches", upload)
  })
}

// `frame` counts the batch's frames from 0.
data RejectedFrame { frame: Int, reason: Rejection }
data Receipt is Json { frames: Int, readings: Int, rejected: List<RejectedFrame> }

fn upload(caller: http.SignedIn<Text>, edit tx: Tx, body: http.Body) -> Receipt {
  sensor = access.admit_sensor(edit tx, caller)
  records = parse(body.bytes)
  outcomes = decoder.decode(records, versions.named_in(edit tx, records))
  readings = store(edit tx, sensor, outcomes)

  var rejected = List<RejectedFrame>()
  for frame, outcome in outcomes {
    if outcome is :rejected(reason) { rejected.push(RejectedFrame { frame, reason }) }
  }

  Receipt { frames: outcomes.size, readings, rejected }
}

fn parse(bytes: [u8]) -> List<Record> {
  batch.parse(bytes) catch e {
    fail match e {
      :unknown_tag(at) =>
        error.bad_request("byte {at} starts neither a marker nor a frame", code: "unknown_tag")
      :cut_short(at) =>
        error.bad_request("the batch ends inside the record at byte {at}", code: "cut_short")
    }
  }
}

// A number in decimal. The library writes a Text only to a text column, but has Postgres parse this
// as a numeric, which keeps all of its digits.
type Numeral { digits: Text }

Numeral is Shown {
  fn text(self) -> Text { @digits }
}

Numeral is FromText {
  fn read(text: Str) -> Numeral? { Numeral { digits: text } }
}

data NewReading is Row {
  sensor: Text,
  field: Text,
  time: Moment,
  version: Int,
  raw: Numeral,
  value: Numeral,
}

// A body of one-bit fields could hold five times as many, which take too long to store while a
// revocation waits.
const max_readings_per_batch = 100_000

// Returns how many readings it stored.
fn store(edit tx: Tx, sensor: Sensor, outcomes: [Outcome]) -> Int {
  var rows = List<NewReading>()
  for outcome in outcomes {
    :decoded(frame) = outcome else continue
    if rows.size + frame.readings.size > max_readings_per_batch {
      fail error.new(
        413,
        "a batch can have {max_readings_per_batch} readings at most",
        code: "too_many_readings",
      )
    }

    for reading in frame.readings {
      rows.push(NewReading {
        sensor: sensor.name,
        field: reading.field,
        time: Moment.from_seconds(frame.unix_seconds),
        version: frame.version,
        raw: Numeral { digits: "{reading.raw}" },
        value: Numeral { digits: reading.value },
      })
    }
  }

  tx.insert_all(access.readings_from(sensor), rows)
}

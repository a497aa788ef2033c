// A sensor uploads a batch, and its readings are stored in one transaction.
import error
import server/db { Tx }
import server/http
import server/verbs { Verbs }
import ./access { Sensor }
import ./batch { Record }
import ./decoder { Outcome }
import ./reading_rows
import ./receipt { Receipt }
import ./versions

pub fn add_routes(edit router: http.Router<Text>) {
  // A sensor on a poor link may hang up before its reply, and its batch should still be stored.
  router.with(http.Options { caller_kinds: ["device"], slow: :finish }, group => {
    group.change("POST /batches", upload)
  })
}

fn upload(caller: http.SignedIn<Text>, edit tx: Tx, body: http.Body) -> Receipt {
  sensor = access.admit_sensor(edit tx, caller)
  records = parse(body.bytes)
  outcomes = decoder.decode(records, versions.named_in(edit tx, records))
  Receipt.of(outcomes, stored: store(edit tx, sensor, outcomes))
}

fn parse(bytes: [u8]) -> List<Record> {
  batch.parse(bytes) catch e {
    fail match e {
      :unknown_tag(at) =>
        error.bad_request("byte {at} starts neither a marker nor a frame", code: "unknown_tag")
      :cut_short(at) =>
        error.bad_request("the batch ends inside the record at byte {at}", code: "cut_short")
    }
  }
}

// Returns how many readings it stored.
fn store(edit tx: Tx, sensor: Sensor, outcomes: [Outcome]) -> Int {
  rows = reading_rows.of(sensor.name, outcomes) else fail error.new(
    413,
    "a batch can have {reading_rows.max_per_batch} readings at most",
    code: "too_many_readings",
  )

  added = tx.insert_all(access.readings_from(sensor), rows)
  if added != rows.size { panic("the database adds every row") }
  added
}

// A sensor uploads a batch, and its readings and held frames are stored in one transaction.
import error
import json
import sql
import server/api_keys_sql
import server/db { Tx }
import server/http
import server/slots
import server/verbs { Verbs }
import ./access { HeldFrames, Readings, Sensor }
import ./batch { Record }
import ./decoder { Outcome, Schemas }
import ./frame_ids
import ./held_frame_rows { NewHeld }
import ./reading_rows { NewReading }
import ./receipt { Receipt }
import ./retries
import ./schema { Version }
import ./versions

pub fn add_routes(edit router: http.Router<Text>) {
  // A sensor on a poor link may hang up before its reply, and its batch should still be stored.
  // Decoding can't yield, since it's in a transaction, so `cpu` has room for a slow machine.
  router.with(http.Options { caller_kinds: ["device"], slow: :finish, cpu: 3s }, group => {
    group.write("POST /batches", receive)
  })
}

// Each upload holds one of the database's connections, so one sensor mustn't have them all.
const per_sensor = slots.Limit { name: "uploads", max_per_key: 4 }

// This runs once the whole body has arrived.
fn receive(caller: http.SignedIn<Text>, request: http.Request, body: http.Body) -> http.Response {
  // What's uploaded is this request, in one transaction at most, and the reply is that upload's.
  claim db.transaction.calls.size <= 1
  claim before upload(by, _, _, sent) { identical(by, caller) and sent.bytes == body.bytes }
  claim if succeeds {
    any upload(_, _, _, _) returned reply { identical(reply, result) }
  }

  name = api_keys_sql.device_of(caller)
  response = slots.try_run(per_sensor, name, () => db.transaction(tx => {
    // A transaction may be run again, but each try uploads once.
    claim upload.calls.size <= 1

    upload(caller, edit tx, request, body)
  }))

  response else fail error.with_retry_after(too_many_uploads(), 1s)
}

fn too_many_uploads() -> error.Error {
  error.new(
    429,
    "a sensor can have {per_sensor.max_per_key} uploads under way at most",
    code: "too_many_uploads",
  )
}

fn upload(
  caller: http.SignedIn<Text>,
  edit tx: Tx,
  request: http.Request,
  body: http.Body,
) -> http.Response {
  // What's stored is this request's body, for the sensor whose key is locked.
  claim before store_batch(_, sender, bytes) {
    bytes == body.bytes and any access.admit_sensor(_, admitted) returned found {
      identical(admitted, caller) and found.name == sender.name
    }
  }

  // It's stored once at most, and the reply has the receipt from that, or a retry's first one.
  claim store_batch.calls.size <= 1
  claim if succeeds { reply_with called }
  claim before reply_with(written) {
    store_batch returned written or Tx.once<Receipt> returned :repeat(written)
  }

  sensor = access.admit_sensor(edit tx, caller)

  // The idempotency key belongs to the sensor. The router's own would belong to the sensor's API
  // key, and so be forgotten when that's revoked.
  key = retries.key_of(request, whose: "sensor {sensor.name}", compared: body.bytes)
  outcome = tx.once(key, same => store_batch(edit same, sensor, body.bytes))
  retries.answer(outcome, if_reused: "that key was used for another batch", reply_with)
}

fn reply_with(written: Receipt) -> http.Response { http.json(200, json.encode(written)) }

fn store_batch(edit tx: Tx, sensor: Sensor, bytes: [u8]) -> Receipt {
  // The database is sent the readings of the batch's whole frames, as this sensor's, and no others.
  claim before Tx.insert_all<Readings, sql.Everyone, NewReading>(_, _, items, _) {
    any decoder.decode(_, _) returned outcomes {
      any frame_ids.reserve(_, _) returned ids {
        reading_rows.are_rows_of(items, sensor.name, outcomes, ids)
      }
    }
  }

  // It's also sent the frames whose versions aren't registered, as they came, and no others.
  claim before Tx.insert_all<HeldFrames, sql.Everyone, NewHeld>(_, _, items, _) {
    any decoder.decode(_, _) returned outcomes {
      held_frame_rows.are_rows_of(items, sensor.name, outcomes)
    }
  }

  // Nothing else is sent to the database.
  claim never uses db.Db except [
    Tx.insert_all,
    versions.count_registered,
    versions.load_schemas,
    frame_ids.reserve,
  ]

  // No schema is loaded for a batch that names over 1,000 registered versions.
  claim before versions.load_schemas(_, named) {
    named.size <= 1_000 or any versions.count_registered(_, asked) returned count {
      asked == named and count <= 1_000
    }
  }

  // What's counted, and then decoded, is this body, with the schemas that it names.
  claim before decoder.count_readings(records, schemas) {
    batch.encoding(records) == bytes and were_loaded_for(schemas, records)
  }

  claim before decoder.decode(records, schemas) {
    batch.encoding(records) == bytes and were_loaded_for(schemas, records)
  }

  // A receipt follows one insert into each table, and describes the same outcomes.
  claim if succeeds {
    Tx.insert_all.calls.size == 2
      and Tx.insert_all<Readings, sql.Everyone, NewReading> called
      and Tx.insert_all<HeldFrames, sql.Everyone, NewHeld> called
      and Tx.insert_all never failed
      and decoder.decode.calls.size == 1
      and any decoder.decode(_, _) returned outcomes { receipt.is_receipt_for(result, outcomes) }
  }

  // Nothing else refuses a batch. In particular, a rejected or a held frame doesn't.
  claim if fails {
    batch.parse(bytes) failed _
      or versions.count_registered failed _
      or versions.load_schemas failed _
      or frame_ids.reserve failed _
      or Tx.insert_all failed _
      or any decoder.count_readings(_, _) returned count { count > 100_000 }
      or any versions.count_registered(_, _) returned count { count > 1_000 }
  }

  claim if succeeds { result.readings <= 100_000 }

  records = parse(bytes)
  named = batch.versions_named(records)
  check_version_count(edit tx, named)
  schemas = versions.load_schemas(edit tx, named)
  if decoder.count_readings(records, schemas) > max_readings { fail too_many_readings() }
  outcomes = decoder.decode(records, schemas)
  stored = store_readings(edit tx, sensor, outcomes)
  Receipt.of(outcomes, stored, held: hold_frames(edit tx, sensor, outcomes))
}

// The schemas are what the database gave for the versions that the records name.
spec fn were_loaded_for(schemas: Schemas, records: [Record]) -> Bool {
  any batch.versions_named(given) returned named {
    given == records and any versions.load_schemas(_, asked) returned found {
      asked == named and identical(found, schemas)
    }
  }
}

// A batch's schemas are all in memory at once, and a request has no room for many more of the
// largest.
const max_versions = 1_000

fn check_version_count(edit tx: Tx, named: [Version]) {
  if named.size > max_versions and versions.count_registered(edit tx, named) > max_versions {
    fail error.new(
      413,
      "a batch can name {max_versions} registered versions at most",
      code: "too_many_versions",
    )
  }
}

// A body of one-bit fields could hold five times as many, which take too long to store while a
// revocation waits.
const max_readings = 100_000

fn too_many_readings() -> error.Error {
  error.new(413, "a batch can have {max_readings} readings at most", code: "too_many_readings")
}

fn parse(bytes: [u8]) -> List<Record> {
  batch.parse(bytes) catch e {
    fail match e {
      :unknown_tag(at) =>
        error.bad_request("byte {at} starts neither a marker nor a frame", code: "unknown_tag")
      :cut_short(at) =>
        error.bad_request("the batch ends inside the record at byte {at}", code: "cut_short")
    }
  }
}

// Returns how many it stored.
fn store_readings(edit tx: Tx, sensor: Sensor, outcomes: [Outcome]) -> Int {
  rows = reading_rows.of(sensor.name, outcomes, frame_ids.reserve(edit tx, outcomes.size))
  added = tx.insert_all(access.readings_from(sensor), rows)
  if added != rows.size { panic("the database adds every row") }
  added
}

// Returns how many it held.
fn hold_frames(edit tx: Tx, sensor: Sensor, outcomes: [Outcome]) -> Int {
  rows = held_frame_rows.of(sensor.name, outcomes)
  added = tx.insert_all(access.held_from(sensor), rows)
  if added != rows.size { panic("the database adds every row") }
  added
}

// Decodes the held frames whose version has been registered. Each copy of the server looks for them
// in the table itself, so no crash, and no upload that overlaps a registration, can leave one
// behind.
import sql
import tasks
import server/db { Tx }
import server/http
import server/row
import ./access { Readings }
import ./backlog_decoder { Changes, Waiting }
import ./reading_rows { NewReading }
import ./schema { Version }
import ./versions

pub fn start(edit router: http.Router<Text>) { router.background(run) }

const poll_interval = 1s

// Without this, a connection that has gone silent would stop the work.
const step_time_limit = 30s

// A failure is logged and tried again here, since the router would wait up to a minute to do that.
fn run() {
  loop {
    taken = take_turns() catch e {
      Log.line("couldn't look for held frames: {e}")
      0
    }

    if tasks.sleep(if taken > 0 { 0s } else { poll_interval }) is not :woke { return }
  }
}

// Gives each version one turn, so that a long backlog doesn't hold up a later one. Returns how many
// frames stopped waiting.
fn take_turns() -> Int {
  var taken = 0
  for version in tasks.limit_waits(step_time_limit, ready_versions) {
    taken += tasks.limit_waits(step_time_limit, () => take_turn(version)) catch e {
      if tasks.is_canceled() { break }
      Log.line("couldn't decode the frames that are held for version {version}: {e}")
      0
    }
  }

  taken
}

// This reads one index entry for each registered version, however many frames are held.
fn ready_versions() -> List<Version> {
  db.all<Version>("""
    select version from {access.versions()} registered
    where (
      select min(held.unix_seconds) from {access.held()} held
      where held.version = registered.version and not held.too_short) is not null
    """)
}

// Locks keep other copies and a discard away from the frames. A serializable transaction would
// conflict with uploads as well, and make them run again.
fn take_turn(version: Version) -> Int { db.read_committed(tx => decode_some(edit tx, version)) }

// A turn holds its core and its frames' locks, and a payload may have 64 KiB.
const readings_per_turn = 2_500
const frames_per_turn = 250

// Returns how many frames stopped waiting.
fn decode_some(edit tx: Tx, version: Version) -> Int {
  // What's decoded is the frames that were locked, with their version as an upload would load it.
  claim before backlog_decoder.decode(frames, used, schemas) {
    used == version
      and any lock_waiting(_, locked, _) returned found { locked == version and found == frames }
      and any versions.load_schemas(_, asked) returned found {
        asked == [version] and identical(found, schemas)
      }
  }

  // The database is sent the readings of the whole frames, each as its own sensor's, and no others.
  claim before Tx.insert_all<Readings, sql.Everyone, NewReading>(_, _, items, _) {
    any backlog_decoder.decode(frames, _, _) returned outcomes {
      backlog_decoder.are_rows_of(items, frames, outcomes)
    }
  }

  // Just those frames stop being held, and only once the database has taken their readings.
  claim before release(_, ids) {
    Tx.insert_all returned _ and any backlog_decoder.decode(frames, _, _) returned outcomes {
      backlog_decoder.are_decoded(ids, frames, outcomes)
    }
  }

  // A frame is marked just when it's too short.
  claim before mark_too_short(_, ids) {
    any backlog_decoder.decode(frames, _, _) returned outcomes {
      backlog_decoder.are_too_short(ids, frames, outcomes)
    }
  }

  // It only succeeds if all of that was done, with one insert. Nothing else is sent to the
  // database.
  claim if succeeds {
    backlog_decoder.decode.calls.size == 1
      and Tx.insert_all.calls.size == 1
      and Tx.insert_all never failed
      and release returned _
      and mark_too_short returned _
  }

  claim never uses db.Db except [
    versions.load_schemas,
    lock_waiting,
    Tx.insert_all,
    release,
    mark_too_short,
  ]

  // No frame's contents can make it fail, so a short one doesn't cost the others their readings.
  claim if fails {
    versions.load_schemas failed _
      or lock_waiting failed _
      or Tx.insert_all failed _
      or release failed _
      or mark_too_short failed _
  }

  schemas = versions.load_schemas(edit tx, [version])
  fields = schemas.get(version) else panic("a version is never removed")
  frames =
    lock_waiting(edit tx, version, min(frames_per_turn, readings_per_turn.ceil_div(fields.size)))
  changes = Changes.of(frames, backlog_decoder.decode(frames, version, schemas))
  added = tx.insert_all(access.late_readings(version), changes.readings)
  if added != changes.readings.size { panic("the database adds every row") }
  release(edit tx, changes.decoded)
  mark_too_short(edit tx, changes.too_short)
  frames.size
}

// Each version has an advisory lock, which its turns share.
const lock_class: Sql = "hashtext(current_schema() || '.held_frame')"

// Waits for this version's turns that are under way, and stops others until the transaction ends.
pub fn pause(edit tx: Tx, version: Version) {
  _ = tx.execute_and_count("select pg_advisory_xact_lock({lock_class}, {version}::int)")
}

// Returns no frames while the version is paused.
fn lock_waiting(edit tx: Tx, version: Version, most: Int) -> List<Waiting> {
  may_begin =
    tx.execute_one<Bool>("select pg_try_advisory_xact_lock_shared({lock_class}, {version}::int)")
  if not row.required(may_begin) { return [] }
  tx.all<Waiting>("""
    select id, sensor, unix_seconds, payload from {access.held_to_decode()}
    where version = {version} and not too_short
    order by unix_seconds, id limit {most} for update skip locked
    """)
}

// This and the next go by id alone. Given the version too, Postgres may guess that it has few
// frames, and read them all.
fn release(edit tx: Tx, ids: [Int]) {
  removed = tx.execute_and_count("delete from {access.held_to_decode()} where id = any({ids})")
  if removed != ids.size { panic("the frames are locked") }
}

fn mark_too_short(edit tx: Tx, ids: [Int]) {
  marked = tx.execute_and_count(
    "update {access.held_to_decode()} set too_short = true where id = any({ids})"
  )
  if marked != ids.size { panic("the frames are locked") }
}

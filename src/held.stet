// People look at the frames that are held, because their version wasn't registered when they came,
// and engineers discard those that nobody wants.
import codec
import error
import json { Json }
import sql { Row }
import server/db { Page, Tx }
import server/http { Request, Response, SignedIn }
import server/verbs { Verbs }
import ./access { Engineer, Paging }
import ./backlog
import ./retries
import ./schema { Version }
import ./sensors

pub fn add_routes(edit router: http.Router<Text>) {
  router.read("GET /held", summarize)
  router.query("GET /held/:sensor/:version", list)

  // A pair may have any number of frames, so this has as long as a transaction can take.
  router.with(http.Options { time_limit: 30m }, group => {
    group.write("DELETE /held/:sensor/:version", discard)
  })
}

data Summary is Json, Row {
  sensor: Text,
  version: Int,
  waiting: Int,
  too_short: Int,
  first: Moment,
  last: Moment,
}

fn summarize(_: SignedIn<Text>, paging: Paging) -> Page<Summary> {
  rows: sql.Rows<Summary> = """
    select sensor, version,
      count(*) filter (where not too_short) as waiting,
      count(*) filter (where too_short) as too_short,
      to_timestamp(min(unix_seconds)) as first,
      to_timestamp(max(unix_seconds)) as last
    from {access.held()} group by sensor, version
    """
  db.page<Summary>(rows, "sensor, version", paging.page())
}

data Stored is Row { id: Int, unix_seconds: u32, payload: List<u8>, too_short: Bool }
data Listed is Json { time: Moment, payload: Text, too_short: Bool }

fn Stored.shown(self) -> Listed {
  Listed {
    time: Moment.from_seconds(@unix_seconds),
    payload: codec.hex(@payload),
    too_short: @too_short,
  }
}

fn list(
  _: SignedIn<Text>,
  edit tx: Tx,
  sensor: sensors.Name,
  version: Version,
  paging: Paging,
) -> Page<Listed> {
  frames = access.held().where("sensor = {sensor} and version = {version}")
  page = tx.page<Stored>(frames, "unix_seconds, id", paging.page())

  // A later page can be empty while earlier frames are still held.
  if page.items.is_empty() {
    _ = error.found(tx.one<Int>("select id from {frames} order by unix_seconds limit 1"))
  }

  Page { items: page.items.map(Stored.shown), next: page.next }
}

// This isn't a `change`, since a serializable one would start again each time that the backlog had
// decoded one of its frames. At read committed it waits for those frames, and takes the rest.
fn discard(
  engineer: Engineer,
  request: Request,
  sensor: sensors.Name,
  version: Version,
) -> Response {
  // A late retry mustn't discard frames that have arrived since.
  key = retries.key_of(request, whose: engineer.caller.owner(), compared: "")
  outcome = db.read_committed(
    tx => tx.once(key, same => delete_frames(engineer, edit same, sensor, version))
  )
  retries.answer(outcome, if_reused: "that key was used for another request", _ => http.empty(204))
}

// Returns how many there were.
fn delete_frames(engineer: Engineer, edit tx: Tx, sensor: Str, version: Version) -> Int {
  // Otherwise other copies could keep ahead of the delete, and go on decoding the unwanted frames.
  backlog.pause(edit tx, version)
  deleted = tx.execute_and_count(
    "delete from {access.held_for(engineer)} where sensor = {sensor} and version = {version}"
  )
  if deleted == 0 { fail error.not_found() }
  deleted
}

// People look at the frames that are held, because their version wasn't registered when they came.
import codec
import error
import json { Json }
import sql { Row }
import server/db { Page, Tx }
import server/http { SignedIn }
import server/verbs { Verbs }
import ./access { Paging }
import ./schema { Version }
import ./sensors

pub fn add_routes(edit router: http.Router<Text>) {
  router.read("GET /held", summarize)
  router.query("GET /held/:sensor/:version", list)
}

data Summary is Json, Row {
  sensor: Text,
  version: Int,
  waiting: Int,
  too_short: Int,
  first: Moment,
  last: Moment,
}

fn summarize(_: SignedIn<Text>, paging: Paging) -> Page<Summary> {
  rows: sql.Rows<Summary> = """
    select sensor, version,
      count(*) filter (where not too_short) as waiting,
      count(*) filter (where too_short) as too_short,
      to_timestamp(min(unix_seconds)) as first,
      to_timestamp(max(unix_seconds)) as last
    from {access.held()} group by sensor, version
    """
  db.page<Summary>(rows, "sensor, version", paging.page())
}

data Stored is Row { id: Int, unix_seconds: u32, payload: List<u8>, too_short: Bool }
data Listed is Json { time: Moment, payload: Text, too_short: Bool }

fn Stored.shown(self) -> Listed {
  Listed {
    time: Moment.from_seconds(@unix_seconds),
    payload: codec.hex(@payload),
    too_short: @too_short,
  }
}

fn list(
  _: SignedIn<Text>,
  edit tx: Tx,
  sensor: sensors.Name,
  version: Version,
  paging: Paging,
) -> Page<Listed> {
  frames = access.held().where("sensor = {sensor} and version = {version}")
  page = tx.page<Stored>(frames, "unix_seconds, id", paging.page())

  // A later page can be empty while earlier frames are still held.
  if page.items.is_empty() {
    _ = error.found(tx.one<Int>("select id from {frames} order by unix_seconds limit 1"))
  }

  Page { items: page.items.map(Stored.shown), next: page.next }
}

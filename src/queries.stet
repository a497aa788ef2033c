// Finds the pages of readings that a filter matches, for a search and for each download. All that a
// query does to steer Postgres toward a fast plan is here.
import error
import filters { Filter, Operand }
import json { Json }
import sql { Row }
import server/db { Page, PageRequest, Tx }
import server/db_query { FieldOf, Query }
import ./access { Readings }
import ./pivot
import ./schema { Version }
import ./windows { Window, all_time }

// ## Pages

// The numbers are sent as text, since many JSON readers would round those of over 15 digits.
pub data Reading is Json, Row {
  sensor: Text,
  field: Text,
  time: Moment,
  value: Text,
  raw: Text,
  version: Int,
}

pub fn page_for_search(filter: Filter, wanted: PageRequest) -> Page<Reading> {
  matching(filter, access.readings()).page<Reading>(wanted)
}

pub fn page_for_download(filter: Filter, window: Window, wanted: PageRequest) -> Page<Reading> {
  page_within(filter, window, wanted, (tx, query) => query.page_in<Reading>(edit tx, wanted))
}

// The pivot needs only `reading`. The query sorts by `id`, and chooses by `version`.
pub data Found is Row { id: Int, version: Int, reading: pivot.Reading }

pub fn page_for_download_by_field(
  version: Version,
  filter: Filter,
  window: Window,
  wanted: PageRequest,
) -> Page<Found> {
  // Across many seconds an equality is faster, since that can use the index reading_by_sensor.
  seekable = if window.is_one_second() { with_sensor_ranges(filter) } else { filter }
  page_within(seekable, window, wanted, (tx, query) => {
    // The cast is what lets Postgres use the index reading_by_version.
    found = query.rows<Found>().where("version::bigint = {version}")

    // A Query's own pages can't seek to a sensor's name, so they'd read all of a time's readings.
    tx.page<Found>(found, "time, sensor, id", wanted)
  })
}

// ## Building a query

fn searchable_columns() -> List<FieldOf<Readings>> {
  [
    // The library breaks ties by the table's key, which it requires to be listed and not hidden. So
    // a filter can compare `id` too, though no reply shows it.
    db_query.column("id", :int),
    db_query.column("sensor", :text),
    db_query.column("field", :text),
    db_query.column("time", :time),
    db_query.column("value", :decimal),
    db_query.column("raw", :decimal),
    db_query.column("version", :int),
  ]
}

const client_limits = db_query.Limits {}

// Fails with 400 if the filter is too large, or names something that can't be searched.
pub fn check_filter(filter: Filter) {
  _ = query_of(filter, access.readings(), searchable_columns(), client_limits)
}

// `filter` has passed `check_filter`.
fn matching(filter: Filter, rows: sql.Rows<Readings>) -> Query {
  // A query returns only the columns that it lists, and a download by field needs `frame_id`. It
  // isn't among the searchable ones, so that a filter which names it is refused.
  columns = searchable_columns() + [db_query.column("frame_id", :int)]
  query_of(with_time_ranges(filter), rows, columns, limits_with_ranges)
}

// Oldest first. Ties go by id, which keeps a version's frames and a frame's fields in order.
fn query_of(
  filter: Filter,
  rows: sql.Rows<Readings>,
  columns: List<FieldOf<Readings>>,
  limits: db_query.Limits,
) -> Query {
  table = db_query.table(rows, fields: columns, rule: filters.everything())
  db_query.build("readings", filter, [filters.Sort { path: ["time"] }], _ => table, limits)
}

// ## Keeping to a window of time

// `load` is given the query for the window's matching readings.
fn page_within<R: Owned>(
  filter: Filter,
  window: Window,
  wanted: PageRequest,
  load: fn(edit Tx, Query) -> Page<R> fails error.Error,
) -> Page<R> {
  query = matching(filter, readings_within(window, wanted))
  db.snapshot(tx => {
    limit_plans(edit tx, window)
    load(edit tx, query)
  })
}

fn readings_within(window: Window, wanted: PageRequest) -> sql.Rows<Readings> {
  if window == all_time { return access.readings() }
  rows = access.readings().where("time <= {Moment.from_seconds(window.last)}")

  // `after` already says where to start. Told twice, Postgres expects too few readings, and may
  // choose a slower index.
  if wanted.after is not none { return rows }
  rows.where("time >= {Moment.from_seconds(window.first)}")
}

// Until the transaction ends, this keeps Postgres from plans that read much more than a page:
// - Scanning the whole table.
// - Sorting one second, which can't be narrowed, and has millions of readings if clocks were stuck.
// - Reusing a plan that doesn't know which sensors are wanted, and so reads every sensor's.
// - Passing over a sensor's own index, since it takes a window's few reads for seeks on a disk.
fn limit_plans(edit tx: Tx, window: Window) {
  if window == all_time { return }
  may_sort = if window.is_one_second() { "off" } else { "on" }
  _ = tx.raw_rows("""
    select set_config('enable_seqscan', 'off', true),
      set_config('enable_sort', {may_sort}, true),
      set_config('enable_incremental_sort', {may_sort}, true),
      set_config('plan_cache_mode', 'force_custom_plan', true),
      set_config('random_page_cost', '1', true)
    """)
}

// ## Ranges in place of equalities
//
// A page starts after the last one's final reading. But if a condition says that one of the order's
// columns equals a value, Postgres starts at that value's first reading, which may be millions
// earlier. It doesn't do that for `column >= x and column <= x`, which means the same.

// A range turns a comparison into two, at most two levels deeper.
const limits_with_ranges = db_query.Limits {
  max_terms: 2 * client_limits.max_terms,
  max_depth: client_limits.max_depth + 2,
}

fn with_time_ranges(filter: Filter) -> Filter {
  map_terms(filter, term => match term {
    // The library would send a list of times as equalities.
    :one_of(a, values) if names(a, "time") => :any_of(values.map(value => range(a, :value(value))))
    else => equality_as_range(term, "time")
  })
}

// The library sends a list of names as an array, so that needs no ranges.
fn with_sensor_ranges(filter: Filter) -> Filter {
  map_terms(filter, term => equality_as_range(term, "sensor"))
}

fn map_terms(filter: Filter, change: fn(Filter) -> Filter) -> Filter {
  match filter {
    :all_of(parts) => :all_of(parts.map(part => map_terms(part, change)))
    :any_of(parts) => :any_of(parts.map(part => map_terms(part, change)))
    :none_of(parts) => :none_of(parts.map(part => map_terms(part, change)))
    else => change(filter)
  }
}

fn equality_as_range(term: Filter, column: Str) -> Filter {
  match term {
    :compare(a, :equal, b) if names(a, column) or names(b, column) => range(a, b)
    else => term
  }
}

fn names(operand: Operand, column: Str) -> Bool { operand is :field(name) and name.text == column }

fn range(a: Operand, b: Operand) -> Filter {
  :all_of([:compare(a, :at_least, b), :compare(a, :at_most, b)])
}

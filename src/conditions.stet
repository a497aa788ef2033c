// Reads the conditions of a search or a download from its query string.
import error
import filters { Filter }
import time { Timestamp }
import url
import server/http { Request, SignedIn }
import ./filter_text
import ./queries
import ./searches

// A reading has to meet all that are given. `from` is included and `to` isn't.
pub data Conditions is http.Query {
  sensor: Text? = none,
  field: Text? = none,
  from: Timestamp? = none,
  to: Timestamp? = none,
  filter: Text? = none,
  saved: Int? = none,  // the id of one of the caller's saved searches
}

const names: List<Text> = ["sensor", "field", "from", "to", "filter", "saved"]

// The library skips a parameter that it doesn't know, and takes an empty one for none. Either would
// widen the search. `others` are the route's parameters that aren't conditions.
pub fn check_parameters(request: Request, others: [Text] = []) {
  (_, query) = request.target().cut('?')
  for given in url.parse_query(query else "") {
    if others.has(given.name) { continue }
    if not names.has(given.name) {
      fail error.with_field(error.bad_request("this route has no such parameter"), given.name)
    }

    if given.value.is_empty() {
      fail error.with_field(error.bad_request("it needs a value"), given.name)
    }
  }
}

// Fails with 400 unless a search can have these conditions.
pub fn Conditions.to_filter(self, person: SignedIn<Text>) -> Filter {
  var all = List<Filter>()
  if @sensor is some(name) { all.push(filters.compare("sensor", :equal, :text(name))) }
  if @field is some(name) { all.push(filters.compare("field", :equal, :text(name))) }
  if @from is some(start) { all.push(at_or_after(start)) }
  if @to is some(end) { all.push(before(end)) }
  if @filter is some(text) { all.push(filter_text.parse(text)) }
  if @saved is some(id) { all.push(searches.filter_of(person, id)) }
  filter = Filter.all_of(all)
  queries.check_filter(filter)
  filter
}

// A Moment has whole microseconds, so a bound's may be a little earlier than the bound.
fn is_exact(bound: Timestamp) -> Bool { Timestamp.of(bound.moment()) == bound }

fn at_or_after(bound: Timestamp) -> Filter {
  filters.compare("time", if is_exact(bound) { :at_least } else { :greater }, :time(bound.moment()))
}

fn before(bound: Timestamp) -> Filter {
  filters.compare("time", if is_exact(bound) { :less } else { :at_most }, :time(bound.moment()))
}

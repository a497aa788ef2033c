// Operators search the readings, by sensor, field and time, or with a filter that they write.
import server/db { Page }
import server/http { Request, SignedIn }
import server/owned
import server/verbs { Verbs }
import ./conditions { Conditions }
import ./queries { Reading }

pub fn add_routes(edit router: http.Router<Text>) { router.read("GET /readings", list) }

fn list(
  person: SignedIn<Text>,
  request: Request,
  given: Conditions,
  paging: owned.Wanted<1000>,
) -> Page<Reading> {
  conditions.check_parameters(request, others: ["after", "limit"])
  queries.page_for_search(given.to_filter(person), paging.page())
}

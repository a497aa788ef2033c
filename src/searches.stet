// Each person saves filters of their own, to search with again. One is kept as its text.
import error
import filters { Filter }
import json { Json }
import sql { Row }
import server/db { Page, Tx }
import server/http { Created, SignedIn }
import server/row
import server/row_ids { Id }
import server/verbs { Verbs }
import ./access { Paging, Searches }
import ./filter_text
import ./queries

pub fn add_routes(edit router: http.Router<Text>) {
  // A character can take 12 bytes in JSON.
  router.with(http.Options { max_body: max_filter_chars * 16 }, group => {
    group.change("POST /searches", save)
  })

  router.read("GET /searches", list)
  router.change("DELETE /searches/:id", remove)
}

const max_searches_each = 1_000
const max_filter_chars = 10_000

type Name = Text where 1 <= it.char_count() <= 100
type FilterText = Text where 1 <= it.char_count() <= max_filter_chars

data NewSearch is Json { name: Name, filter: FilterText }
data Saved is Json, Row { id: Id<Searches>, name: Text, filter: Text }

fn save(person: SignedIn<Text>, edit tx: Tx, new: NewSearch) -> Created<Saved> {
  queries.check_filter(filter_text.parse(new.filter))
  own = access.own_searches(person)
  if row.required(tx.one<Int>("select count(*) from {own}")) >= max_searches_each {
    fail error.conflict(
      "you have {max_searches_each} saved searches already",
      code: "too_many_searches",
    )
  }

  Created(
    tx.execute_one<Saved>("""
      insert into {own} (name, filter) values ({new.name}, {new.filter})
      on conflict (owner_id, name) do nothing returning *
      """)
      else fail error.conflict("you have a search with that name", code: "name_taken")
  )
}

fn list(person: SignedIn<Text>, paging: Paging) -> Page<Saved> {
  db.page<Saved>(access.own_searches(person), "id", paging.page())
}

fn remove(person: SignedIn<Text>, edit tx: Tx, id: Int) {
  tx.must_change("delete from {access.own_searches(person)} where id = {id}")
}

// Someone else's search gets 404, as if it didn't exist.
pub fn filter_of(person: SignedIn<Text>, id: Int) -> Filter {
  filter_text.parse(error.found(db.find<Saved>(access.own_searches(person), id)).filter)
}

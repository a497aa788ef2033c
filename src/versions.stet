// Engineers register schema versions. One is never changed or removed, since sensors in the field
// may go on naming it.
import error
import json { Json }
import sql { Row }
import server/db { Page, Tx }
import server/http { Created, SignedIn }
import server/row
import server/verbs { Verbs }
import ./access { Engineer, Paging }
import ./decoder { Schemas }
import ./frame_ids
import ./schema { Field, Version }

pub fn add_routes(edit router: http.Router<Text>) {
  // A character can take 12 bytes in JSON, so a field may need a kilobyte.
  router.with(http.Options { max_body: max_fields * 2_048 }, group => {
    group.change("POST /schemas", register)
  })

  // The library parses a page of up to 50,000 fields without a pause.
  router.with(http.Options { cpu: 3s }, group => group.read("GET /schemas", list))
  router.read("GET /schemas/:version", show)
}

// A frame's readings take an id for each field, and those have to end before the next frame's id.
pub const max_fields = 500
claim max_fields <= frame_ids.step

type Fields = List<Field> where 1 <= it.size <= max_fields

data Registration is Json { version: Version, fields: Fields }
data Registered is Json { version: Version }
data Stored is Row { version: Version, fields: json.AsText<Fields> }

fn Stored.shown(self) -> Registration { Registration { version: @version, fields: @fields.value } }

fn register(engineer: Engineer, edit tx: Tx, new: Registration) -> Created<Registered> {
  names = Set.of(new.fields.map(field => field.name))
  error.check(
    names.size == new.fields.size,
    "two fields have the same name",
    code: "repeated_field",
  )

  version = tx.execute_one<Version>("""
    insert into {access.versions_for(engineer)} (version, fields)
    values ({new.version}, {json.AsText(new.fields)})
    on conflict (version) do nothing returning version
    """)
    else fail error.conflict("that version is registered already", code: "version_taken")
  Created(Registered { version })
}

fn list(_: SignedIn<Text>, paging: Paging) -> Page<Registration> {
  page = db.page<Stored>(access.versions(), "version", paging.page())
  Page { items: page.items.map(Stored.shown), next: page.next }
}

fn show(_: SignedIn<Text>, version: Version) -> Registration { load(version).shown() }

// Fails with 404 unless the version is registered.
pub fn field_names(version: Version) -> List<Text> {
  load(version).fields.value.map(field => field.name)
}

fn load(version: Version) -> Stored {
  error.found(db.one<Stored>("select * from {access.versions()} where version = {version}"))
}

// A version counts once, however often it's listed.
pub fn count_registered(edit tx: Tx, named: [Version]) -> Int {
  row.required(tx.one<Int>("select count(*) from {access.versions()} where version = any({named})"))
}

// The core's other requests wait while a query's versions are parsed.
const versions_per_query = 20

// It leaves out any version that isn't registered.
pub fn load_schemas(edit tx: Tx, named: [Version]) -> Schemas {
  rows = access.versions().where("version = any({named})")
  var schemas = Schemas(), wanted = db.PageRequest { limit: versions_per_query }
  loop {
    page = tx.page<Stored>(rows, "version", wanted)
    for stored in page.items { schemas[stored.version] = stored.fields.value }
    if page.next is none { return schemas }
    wanted.after = page.next
  }
}

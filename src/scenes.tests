// Helpers for tests that run the real server beside an empty database, on a simulated network and
// clock.
import csv
import json
import keys { FakeKeys }
import sql
import server/db { Schema }
import server/scenarios { Reply, TestClient, anonymous, as_user, becomes_true }
import server/test_db
import ./batch { Record }
import ./database
import ./fixtures { frame, signed, unsigned }
import ./main
import ./schema { Field }

// The test database accepts any client, so its password is empty.
pub fn test_keys() -> FakeKeys { FakeKeys.with_keys([("DATABASE_URL", "".bytes)]) }

pub fn with_server(scene: fn()) { with_rows([], scene) }

pub fn with_rows(inserts: [Sql], scene: fn()) {
  with_database(database.Migrations.steps.size, inserts, scene)
}

// The rows are inserted after that many migrations, and the server runs the rest as it starts.
pub fn with_database(migrations_run: Size, inserts: [Sql], scene: fn()) {
  test_db.run(
    main.main,
    database.Migrations.steps[..migrations_run],
    settings: ["ADMIN_NAME=admin", "ADMIN_PASSWORD={password_of("admin")}"],
    inserts: inserts,
    scene,
  )
}

pub fn password_of(name: Str) -> Text { "the password of {name}" }

pub fn try_login(name: Str, password: Str) -> Reply {
  anonymous().post("/login", json.object().put("name", name).put("password", password).finish())
}

pub fn session_of(name: Str) -> TestClient {
  as_user(name).with_login(try_login(name, password_of(name)))
}

pub fn try_adding(by: TestClient, name: Str, role: Str) -> Reply {
  by.post(
    "/people",
    json.object().put("name", name).put("password", password_of(name)).put("role", role).finish(),
  )
}

pub fn hire(name: Str, role: Str) -> TestClient {
  expect try_adding(session_of("admin"), name, role).status() == 201
  session_of(name)
}

pub fn try_registering(by: TestClient, version: Int, fields: List<Field>) -> Reply {
  by.post("/schemas", json.object().put("version", version).put("fields", fields).finish())
}

pub fn try_issuing(by: TestClient, sensor: Str) -> Reply {
  by.post("/sensors/{sensor}/key", json.object().put("password", password_of(by.name)).finish())
}

pub fn with_new_key(by: TestClient, sensor: Str) -> TestClient {
  as_user(sensor).with_header("authorization", "Bearer {try_issuing(by, sensor).text_at("key")}")
}

pub fn add_sensor(by: TestClient, name: Str) -> TestClient {
  expect by.post("/sensors", json.object().put("name", name).finish()).status() == 201
  with_new_key(by, name)
}

pub fn send(sensor: TestClient, records: [Record]) -> Reply {
  sensor.call_with_bytes("POST", "/batches", fixtures.encode(records))
}

pub fn under_key(client: TestClient, idempotency_key: Str) -> TestClient {
  client.with_header("idempotency-key", idempotency_key)
}

pub fn try_saving(by: TestClient, name: Str, filter: Str) -> Reply {
  by.post("/searches", json.object().put("name", name).put("filter", filter).finish())
}

// Stores six readings, of which the oldest arrive last, and holds one frame.
pub fn upload_sample() {
  admin = session_of("admin")
  expect try_registering(admin, 1, [signed("heat", 8, "0.5"), unsigned("level", 8)]).status() == 201
  (north, south) = (add_sensor(admin, "north"), add_sensor(admin, "south"))
  expect send(north, [:marker(1), frame(60, [0xFD, 20]), frame(120, [5, 30])]).status() == 200
  expect send(south, [:marker(1), frame(0, [1, 10]), :marker(9), frame(0, [1])]).status() == 200
}

// Registers version 1, and returns the admin and the sensors "north" and "south".
pub fn set_up_two_sensors() -> (TestClient, TestClient, TestClient) {
  admin = session_of("admin")
  expect try_registering(admin, 1, fixtures.first_fields()).status() == 201
  (admin, add_sensor(admin, "north"), add_sensor(admin, "south"))
}

pub fn register_late_fields(by: TestClient) {
  expect try_registering(by, 2, fixtures.late_fields()).status() == 201
}

pub fn register_two_bytes(by: TestClient) {
  expect try_registering(by, 2, [unsigned("a", 8), unsigned("b", 8)]).status() == 201
}

// Follows a list's pages to the end. `describe` is given a page, and an item's path in it.
fn all_items(
  by: TestClient,
  target: Str,
  after: Str,
  describe: fn(Reply, Str) -> Text,
) -> List<Text> {
  var items = List<Text>(), next: Text = after
  loop {
    page = by.get("{target}&after={next}")
    for at in 0..page.int_at("items.size") { items.push(describe(page, "items.{at}")) }
    next = json.parse(page.body).at("next").opt_text() else return items
  }
}

pub fn values_found(by: TestClient, query: Str, after: Str = "") -> List<Text> {
  all_items(by, "/readings?{query}", after, (page, item) => page.text_at("{item}.value"))
}

// Returns the values that a query finds, once the search and both downloads have agreed on them.
// They have to be those of whole frames, of this version.
pub fn values_on_every_route(by: TestClient, version: Int, query: Str) -> List<Text> {
  values = values_found(by, query)
  expect sheet_of(by.get("/readings.csv?{query}"))[1..].map(row => row[3]) == values
  by_field = sheet_of(by.get("/schemas/{version}/readings.csv?{query}"))
  expect by_field[1..].flat_map(row => copy row[2..]) == values
  values
}

pub fn held_pairs(by: TestClient, limit: Int = 100) -> List<Text> {
  all_items(by, "/held?limit={limit}", "", (page, item) => {
    pair = "{page.text_at("{item}.sensor")}/{page.int_at("{item}.version")}"
    "{pair}: {page.int_at("{item}.waiting")} waiting, {page.int_at("{item}.too_short")} too short"
  })
}

// Returns the payloads, and marks those that are too short.
pub fn held_frames(by: TestClient, pair: Str, limit: Int = 100) -> List<Text> {
  all_items(by, "/held/{pair}?limit={limit}", "", (page, item) => {
    mark = if page.json_at("{item}.too_short") == "true" { " too short" } else { "" }
    page.text_at("{item}.payload") + mark
  })
}

pub fn sheet_of(reply: Reply) -> List<List<Text>> {
  expect reply.status() == 200
  csv.rows(reply.body.strip_prefix("\u{feff}") else panic("a sheet has a byte-order mark"), ',')
}

// The service has a few seconds to begin, and a test's statements take no time.
pub fn wait_for_decoding(by: TestClient) {
  expect becomes_true(3s, () => held_pairs(by).all(pair => pair.contains(": 0 waiting")))
}

// This asks the database itself, so it takes none of the scene's time.
pub fn row_count(table: Sql) -> Int {
  test_db.rows("select count(*) from {table}")[0][0]?.to_int() else panic("a count is a number")
}

import keys
import sql
import server/scenarios
import server/test_db
import ./fixtures { frame, mixed_batch, t0, unsigned }
import ./frame_ids
import ./scenes {
  send, session_of, sheet_of, try_registering, under_key, upload_sample, values_found,
  wait_for_decoding, with_database, with_new_key, with_server,
}

with scenarios, Keys, keys.KeyChecks = scenes.test_keys()

fn all_rows() -> List<List<Text?>> {
  test_db.rows("""
    select reading::text from reading
    union all select schema_version::text from schema_version
    union all select sensor::text from sensor
    order by 1
    """)
}

// Sends a statement as a careless new route might, and returns why the database refused it.
fn refusal_of(statement: sql.Statement) -> Text {
  with db.Pool = db.new_pool(), db.Db = test_db.of_scene() {
    db.transaction(tx => { tx.execute(statement) }) catch e { return "{e}" }
  }

  "accepted"
}

test "the database refuses to rewrite or delete a reading, a version or a sensor" {
  with_server(() => {
    upload_sample()

    // No reading refers to these two, so no foreign key protects them.
    admin = session_of("admin")
    expect try_registering(admin, 2, [unsigned("spare", 8)]).status() == 201
    expect admin.post("/sensors", `{"name":"spare"}`).status() == 201
    before = all_rows()

    expect refusal_of("update reading set value = 0").contains("reading_never_changes")
    expect refusal_of("delete from reading where raw = 5").contains("reading_is_kept")
    expect refusal_of("update schema_version set fields = '[]'").contains("version_never_changes")
    expect refusal_of("delete from schema_version where version = 2").contains("version_is_kept")
    expect refusal_of("update sensor set name = 'other' where name = 'spare'")
      .contains("sensor_keeps_its_name")
    expect refusal_of("delete from sensor where name = 'spare'").contains("sensor_is_kept")
    expect refusal_of("truncate reading") != "accepted"
    expect all_rows() == before
  })
}

test "the counter of ids has the step that the code relies on" {
  with_server(() => {
    step = test_db.rows(
      "select seqincrement from pg_sequence where seqrelid = 'reading_id_seq'::regclass"
    )
    expect step == [["{frame_ids.step}"]]
  })
}

// ## Older builds' data

// How many of the migrations each older build had.
const migrations_before_held_frames = 16  // The next is `space_reading_ids`.
const migrations_before_frame_ids = 20    // The next is `add_reading_frame_id`.

// What the last build without held frames saved when north sent `mixed_batch` under the idempotency
// key "old". The library encrypts the receipt.
const old_rows: Sql = """
  insert into schema_version values (1, '[
    \{"name": "mode", "width": 3, "signed": false, "scale": "1"},
    \{"name": "heat", "width": 11, "signed": true, "scale": "0.25"}]');
  insert into sensor (name) values ('north');
  insert into reading (sensor, field, time, version, raw, value) values
    ('north', 'mode', '2027-01-15T08:00:00Z', 1, 5, 5),
    ('north', 'heat', '2027-01-15T08:00:00Z', 1, -5, -1.25);
  insert into acted_once (who, key, sum, status, rank, response) values (
    'sensor north',
    chr(10) || chr(10) || 'a5f70c6948db27ae860137925b9ab5b190aac230d5ab64edee31d6426644d0c2',
    decode('5b103033efc64b9681eb4af954998e19458cac281b24b44e5d7112f071f78d37', 'hex'),
    200,
    0,
    decode('
        6b657074319fca39917059e355c64bcafaaaf131a6342f152b7b7afe2e6f9104ddfe739fe0cbe6ecd4
        c17e55165560c74878ee7ade1198b2f359953ebb306229058cc92f6e798f8594463e23b90ac1930619
        8ee7cade07de7e4c765d0ce8b8e3ac941cb79f4b3b42af4610bab9b654e8b9ed7ba803bb24c6440eab
        7cf30e4dc9a8af7b3e09307cf23425497cc46838e89b4b273957ac2111802b99176ed8f4c7fac009ac
        59011ab22bb605cc232ef35c57b9d55eebec565fffbe3738c0ccec8306431dcf9dd7132f4302', 'hex'))
  """

test "a retry gets its first reply, even one from before frames were held" {
  with_database(migrations_before_held_frames, [old_rows], () => {
    admin = session_of("admin")
    north = with_new_key(admin, "north")
    expect send(under_key(north, "old"), mixed_batch()).body
      == `{"frames":4,"readings":2,"rejected":[{"frame":1,"reason":"unknown_version"},`
        + `{"frame":2,"reason":"unknown_version"},{"frame":3,"reason":"unknown_version"}]}`
    expect test_db.rows("select id from held_frame") == []
    expect values_found(admin, "") == ["5", "-1.25"]

    // New readings still come after the old ones.
    expect send(north, [:marker(1), frame(t0, [0x21, 0x90])]).status() == 200
    expect values_found(admin, "") == ["5", "-1.25", "1", "25.00"]
  })
}

// Two frames of one second, from before readings recorded their frames, and a third that's held.
const rows_without_frames: Sql = """
  insert into schema_version values (2, '[
    \{"name": "a", "width": 8, "signed": false, "scale": "1"},
    \{"name": "b", "width": 8, "signed": false, "scale": "1"}]');
  insert into sensor (name) values ('north');
  insert into reading (sensor, field, time, version, raw, value) values
    ('north', 'a', 'epoch', 2, 9, 9), ('north', 'b', 'epoch', 2, 1, 1),
    ('north', 'a', 'epoch', 2, 2, 2), ('north', 'b', 'epoch', 2, 8, 8);
  insert into held_frame (sensor, version, unix_seconds, payload)
    values ('north', 2, 0, decode('0703', 'hex'))
  """

test "an older build's readings keep their rows, and share none with newer frames" {
  with_database(migrations_before_frame_ids, [rows_without_frames], () => {
    admin = session_of("admin")
    expect send(with_new_key(admin, "north"), [:marker(2), frame(0, [4, 6])]).status() == 200
    wait_for_decoding(admin)
    for (filter, rows) in [
      ("true", "9,1 2,8 7,3 4,6"),
      ("value > 4", "9,8 7, ,6"),
      ("value in (2, 3)", "2, ,3"),
    ] {
      sheet = sheet_of(admin.get("/schemas/2/readings.csv?filter={filter.percent_encode()}"))
      expect sheet[1..].map(row => row[2..].join(",")).join(" ") == rows
    }
  })
}

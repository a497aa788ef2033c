import keys
import sql
import server/scenarios
import server/test_db
import ./fixtures { unsigned }
import ./scenes { session_of, try_registering, upload_sample, with_server }

with scenarios, Keys, keys.KeyChecks = scenes.test_keys()

fn all_rows() -> List<List<Text?>> {
  test_db.rows("""
    select reading::text from reading
    union all select schema_version::text from schema_version
    union all select sensor::text from sensor
    order by 1
    """)
}

// Sends a statement as a careless new route might, and returns why the database refused it.
fn refusal_of(statement: sql.Statement) -> Text {
  with db.Pool = db.new_pool(), db.Db = test_db.of_scene() {
    db.transaction(tx => { tx.execute(statement) }) catch e { return "{e}" }
  }

  "accepted"
}

test "the database refuses to rewrite or delete a reading, a version or a sensor" {
  with_server(() => {
    upload_sample()

    // No reading refers to these two, so no foreign key protects them.
    admin = session_of("admin")
    expect try_registering(admin, 2, [unsigned("spare", 8)]).status() == 201
    expect admin.post("/sensors", `{"name":"spare"}`).status() == 201
    before = all_rows()

    expect refusal_of("update reading set value = 0").contains("reading_never_changes")
    expect refusal_of("delete from reading where raw = 5").contains("reading_is_kept")
    expect refusal_of("update schema_version set fields = '[]'").contains("version_never_changes")
    expect refusal_of("delete from schema_version where version = 2").contains("version_is_kept")
    expect refusal_of("update sensor set name = 'other' where name = 'spare'")
      .contains("sensor_keeps_its_name")
    expect refusal_of("delete from sensor where name = 'spare'").contains("sensor_is_kept")
    expect refusal_of("truncate reading") != "accepted"
    expect all_rows() == before
  })
}

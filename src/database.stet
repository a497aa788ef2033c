// The tables. Every statement in the program is checked against them.
import server/api_keys_sql
import server/db
import server/db_rules
import server/idempotency_sql
import server/members_sql
import server/session_sql

pub type Migrations {}

// At startup the server runs any of these that it hasn't run before. To change a table, add a step
// at the end, and never edit one that has run.
pub Migrations is db.Schema {
  steps = [
    db.app_id("cf1981aaa3afb57c"),
    idempotency_sql.create_table,
    members_sql.create_table,
    session_sql.create_table,
    db.step(
      "create_schema_version",
      "create table schema_version (version integer primary key, fields jsonb not null)",
    ),
    api_keys_sql.create_table,
    db.step(
      "create_sensor",
      `create table sensor (name text collate "C" primary key, key_id text)`,
    ),
    db.step(
      "create_reading",
      """
        create table reading (
          id bigint generated always as identity primary key,
          sensor text collate "C" not null references sensor,
          field text collate "C" not null,
          time timestamptz not null,
          version integer not null references schema_version,
          raw numeric not null,
          value numeric not null)
        """,
    ),
    db.step(
      "index_reading",
      """
        create index reading_by_time on reading (time, id);
        create index reading_by_sensor on reading (sensor, time, id);
        create index reading_by_field on reading (field, time, id)
        """,
    ),
    db.step(
      "create_saved_search",
      """
        create table saved_search (
          id bigint generated always as identity primary key,
          owner_id text not null references st_member on delete cascade,
          name text not null,
          filter text not null,
          unique (owner_id, name))
        """,
    ),
    db_rules.on_update("reading_never_changes", "reading", "false"),
    db_rules.on_delete("reading_is_kept", "reading", "false"),
    db_rules.on_update("version_never_changes", "schema_version", "false"),
    db_rules.on_delete("version_is_kept", "schema_version", "false"),
    db_rules.on_update("sensor_keeps_its_name", "sensor", "new.name = old.name"),
    db_rules.on_delete("sensor_is_kept", "sensor", "false"),

    // frame_ids.stet explains the ids here, in `held_frame` and in `add_reading_frame_id`.
    db.step(
      "space_reading_ids",
      "alter table reading alter column id set generated by default set increment by 1000",
    ),
    db.step(
      "create_held_frame",
      """
        create table held_frame (
          id bigint primary key default nextval('reading_id_seq'),
          sensor text collate "C" not null references sensor,
          version integer not null,
          unix_seconds bigint not null,
          payload bytea not null,
          too_short boolean not null default false);
        create index held_frame_by_sensor on held_frame (sensor, version, unix_seconds, id)
          include (too_short);
        create index held_frame_waiting on held_frame (version, unix_seconds, id)
          where not too_short
        """,
    ),

    // Without this, each page of a download by field reads other versions' readings, and sorts all
    // those that share its time. The cast keeps a search from using it, since that has another
    // order. Postgres knows nothing of the cast's values until it has analyzed the table.
    db.step(
      "index_reading_by_version",
      """
        create index concurrently if not exists reading_by_version
        on reading ((version::bigint), time, sensor, id)
        """,
    ),
    db.step("analyze_reading", "analyze reading").ignorable(),
    db.step("add_reading_frame_id", "alter table reading add column frame_id bigint").ignorable(),
  ]
}

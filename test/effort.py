"""A download mustn't read the same readings again for each of its pages, whatever its conditions
are, however its readings' times are spread, and whatever Postgres believes about them. This counts
what Postgres reads, since a download's time depends on the machine. The scripts effort_untended.py
and effort_analyzed.py run it."""
import re
from urllib.parse import quote

from service import add_sensor, call, count, fields_named, register, sql

FRAMES_PER_PAGE = 5_000 // 8
EACH_MINUTE, STUCK = "1800000000 + 60 * n", "0"
IN_BURSTS = "1800000000 + 86400 * (n / 1000) + n % 1000"

FILTERS = [
    "true",
    "sensor in ('east', 'west')",
    "sensor = 'east' or (sensor = 'west' and value >= 0)",
    "field in ('2.0', '2.1', '2.2', '2.3')",
    "version = 2",
    "value >= 100",
    "sensor in ('unset-1', 'unset-2')",
    "time < 1970-01-01T00:00:01Z",
    "time = 1970-01-01T00:00:00Z",
    "not 1970-01-01 != time",
    "time in (1970-01-01, 1970-01-01T00:00:00Z)",
    "(time = 1970-01-01 and raw < 150) or (time = 1970-01-01 and raw > 150)",
    "sensor = 'unset-1'",
    "sensor in ('unset-1')",
]


def store(admin, sensor, version, seconds, pages=20):
    """Stores what an upload would, in much less time. `seconds` is the time of frame n."""
    add_sensor(admin, sensor)
    sql(f"""
        with frame as (select nextval('reading_id_seq') as id, n from generate_series(1, {FRAMES_PER_PAGE * pages}) n)
        insert into reading (id, frame_id, sensor, field, time, version, raw, value)
        select id + place, id, '{sensor}', '{version}.' || place, to_timestamp({seconds}), {version}, raw, raw
        from frame, generate_series(0, 7) place, lateral (select {100 * (version - 1)} + n % 100 as raw) number
        order by 1""")


def read_so_far():
    """Returns the rows, and the blocks of indexes. A session may not report those until it ends."""
    sql("""
        select pg_terminate_backend(pid, 30000) from pg_stat_activity
        where datname = current_database() and usename = current_user and pid <> pg_backend_pid()""")
    counts = sql("""
        select seq_tup_read + idx_tup_fetch, idx_blks_read + idx_blks_hit
        from pg_stat_user_tables join pg_statio_user_tables using (relid) where relid = 'reading'::regclass""")
    return [int(number) for number in counts.split("|")]


def wasteful_downloads(admin):
    """Yields those that read more than three passes over the table would, or two over its largest index."""
    table_rows = count("reading")
    index_blocks = int(sql("select pg_relation_size('reading_by_version') / current_setting('block_size')::int"))
    expected_lines = {}
    for text in FILTERS:
        condition = re.sub(r"\d{4}-[-\d]+(T[:\d]+Z)?", lambda time: f"'{time[0]}{'' if time[1] else 'T00:00Z'}'", text)
        counts = f"select count(*), count(distinct frame_id) filter (where version = 2) from reading where {condition}"
        for path, rows in zip(["/readings.csv", "/schemas/2/readings.csv"], sql(counts).split("|")):
            expected_lines[path, text] = 1 + int(rows)

    after = read_so_far()
    for (path, text), lines in expected_lines.items():
        assert call("GET", f"{path}?filter={quote(text)}", admin).count(b"\n") == lines, (path, text)
        before, after = after, read_so_far()
        table_passes, index_passes = (after[0] - before[0]) / table_rows, (after[1] - before[1]) / index_blocks
        if table_passes > 3 or index_passes > 2:
            yield f"{path} made {table_passes:.1f} and {index_passes:.1f} passes for {text}"


def fill(admin):
    sql("alter table reading set (autovacuum_enabled = false)")
    for version in [1, 2]:
        register(admin, version, fields_named([f"{version}.{n}" for n in range(8)], width=8))
    store(admin, "old", 1, EACH_MINUTE)
    sql("analyze reading")

    # Postgres has seen none of these sensors, nor their version, fields or values, nor time 0.
    store(admin, "east", 2, EACH_MINUTE)
    store(admin, "west", 2, IN_BURSTS)
    store(admin, "unset-1", 2, STUCK, pages=38)
    store(admin, "unset-2", 2, STUCK, pages=2)


def check_downloads(admin):
    wasteful = list(wasteful_downloads(admin))
    assert not wasteful, "\n".join(wasteful)

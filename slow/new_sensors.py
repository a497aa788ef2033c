#!/usr/bin/env python3
"""Among 12 million readings, two new sensors' download about as fast before the table is analyzed as after."""
from urllib.parse import quote

from timing import DOWNLOADS, FIELDS, MINUTES, fill, register, running, sql, timed

FILTERS = ['sensor in ("east", "west")', 'sensor = "east" or sensor = "west"']
TARGETS = [f"{path}?filter={quote(text)}" for path in DOWNLOADS for text in FILTERS]

with running() as (_, admin):
    sql("alter table reading set (autovacuum_enabled = false)")
    register(admin, 2, FIELDS)
    fill(admin, [f"s{n}" for n in range(24)], MINUTES)
    sql("analyze reading")
    fill(admin, ["east", "west"], MINUTES)

    untended = [timed(admin, target) for target in TARGETS]
    assert [lines for _, (lines, _) in untended] == [960_001, 960_001, 120_001, 120_001]
    sql("analyze reading")
    for target, (seconds, file) in zip(TARGETS, untended):
        usual_seconds, usual_file = timed(admin, target)
        assert file == usual_file and seconds < 2 * usual_seconds + 2, target

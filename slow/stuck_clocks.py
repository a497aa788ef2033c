#!/usr/bin/env python3
"""Four million readings of one second download about as fast with `time = …` as with `to`."""
from urllib.parse import quote

from timing import DOWNLOADS, FIELDS, MINUTES, fill, register, running, sql, timed

with running() as (_, admin):
    register(admin, 2, FIELDS)
    fill(admin, [f"s{n}" for n in range(8)], MINUTES)
    fill(admin, [f"unset-{n}" for n in range(5)], [0] * 100_000)
    sql("analyze reading")

    for path, lines in zip(DOWNLOADS, [4_000_001, 500_001]):
        usual_seconds, usual_file = timed(admin, f"{path}?to=1970-01-01T00:00:01Z")
        seconds, file = timed(admin, f"{path}?filter={quote('time = 1970-01-01T00:00:00Z')}")
        assert file == usual_file and file[0] == lines and seconds < 2 * usual_seconds + 2, path

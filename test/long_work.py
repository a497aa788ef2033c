#!/usr/bin/env python3
"""Sends the requests that take the most computing. Each may need more than a request's default
250 ms, and should still get its own answer, alone or beside others."""
import json
from concurrent.futures import ThreadPoolExecutor

from service import LONGEST_SCALE, add_sensor, call, fields_named, frame, longest_names, marker, register, running, upload

FIELDS = fields_named(longest_names(500), width=1, signed=True, scale=LONGEST_SCALE)
VERSIONS, FRAME = range(200), frame(1, b"\xff" * 63)

MOST_READINGS = marker(0) + FRAME * 936
MOST_VERSIONS = b"".join(marker(version) + FRAME for version in VERSIONS)


def check_one_at_a_time(admin):
    key = add_sensor(admin, "north")
    call("POST", "/batches", key, MOST_READINGS, 413)
    assert upload(key, MOST_VERSIONS) == {"frames": 200, "readings": 100_000, "held": 0, "rejected": []}
    page = json.loads(call("GET", "/schemas", admin))
    assert page["items"] == [{"version": version, "fields": FIELDS} for version in VERSIONS[:100]]


def check_all_at_once(admin):
    """The server has four cores at most, so one of them gets three of these nine uploads."""
    keys = [add_sensor(admin, f"s{n}") for n in range(3)] * 3
    for batch in [MOST_READINGS, MOST_VERSIONS + FRAME]:
        with ThreadPoolExecutor(len(keys)) as pool:
            list(pool.map(lambda key: call("POST", "/batches", key, batch, 413), keys))


with running() as (_, admin):
    for version in VERSIONS:
        register(admin, version, FIELDS)
    check_one_at_a_time(admin)
    check_all_at_once(admin)

#!/usr/bin/env python3
"""Sends batches that name as many of the largest versions as a batch may, and more."""
import json
from concurrent.futures import ThreadPoolExecutor

from service import (
    LONGEST_SCALE, add_sensor, call, download, fields_named, frame, longest_names, marker, pages, register, running,
    sql, upload,
)

T = 1_800_000_000


def register_copies(admin, versions, width, scale):
    """Registering each by its own request would take much longer."""
    register(admin, versions[0], fields_named(longest_names(500), width, signed=True, scale=scale))
    sql(f"""
        insert into schema_version select n, fields
        from schema_version, generate_series({versions[1]}, {versions[-1]}) n where version = {versions[0]}""")


def markers(versions):
    return b"".join(map(marker, versions))


with running() as (_, admin):
    register_copies(admin, range(2_200), 8, "1")
    key = add_sensor(admin, "s" * 64)

    refusal = call("POST", "/batches", key, markers(range(2_200)) + frame(T, bytes(500)), 413)
    assert json.loads(refusal)["code"] == "too_many_versions"
    assert download(admin, "") == [] and pages(admin, "/held") == []
    assert upload(key, markers(range(1_000)) + frame(T, bytes(500)))["readings"] == 500

    # One batch can be at every limit together.
    register_copies(admin, range(3_000, 4_000), 1, LONGEST_SCALE)
    fullest = markers(range(3_000, 4_000)) + frame(T, b"\xff" * 63) * 200 + marker(9_999)
    held = (65_536 - len(fullest)) // len(frame(T, b""))
    assert upload(key, fullest + frame(T, b"") * held) == {"frames": 200 + held, "readings": 100_000, "held": held, "rejected": []}
    with ThreadPoolExecutor(4) as pool:
        receipts = pool.map(lambda _: upload(key, markers(range(1_000)) + frame(T, bytes(500))), range(4))
        assert [receipt["readings"] for receipt in receipts] == [500] * 4

#!/usr/bin/env python3
"""A sensor whose clock is stuck has four uploads under way at a time, so their readings' ids
interleave, while an operator downloads by field. No value may be lost, repeated or misplaced."""
import struct, time
from concurrent.futures import ThreadPoolExecutor

from service import add_sensor, download_by_field, frame, marker, register, running, upload

FIELDS = [{"name": name, "width": 32, "signed": False, "scale": 1} for name in "abc"]
BATCHES, FRAMES = 12, 2_000


def batch(number):
    """Each value is different, and says which field it's of."""
    firsts = range(3 * FRAMES * number, 3 * FRAMES * (number + 1), 3)
    return marker(1) + b"".join(frame(0, struct.pack(">3I", n, n + 1, n + 2)) for n in firsts)


def values_found(admin):
    header, *rows = download_by_field(admin, 1)
    assert header == ["sensor", "time", "a", "b", "c"]
    assert all(len(row) == 5 and row[:2] == ["stuck", "1970-01-01T00:00:00.000Z"] and any(row[2:]) for row in rows)
    cells = [(column, int(cell)) for row in rows for column, cell in enumerate(row[2:]) if cell]
    assert all(value % 3 == column for column, value in cells)
    values = {value for _, value in cells}
    assert len(values) == len(cells)
    return values


def check_downloading_meanwhile(admin):
    register(admin, 1, FIELDS)
    key = add_sensor(admin, "stuck")
    with ThreadPoolExecutor(4) as pool:
        found = set()
        for _ in pool.map(lambda number: upload(key, batch(number)), range(BATCHES)):
            earlier, found = found, values_found(admin)
            assert earlier <= found
    assert found == set(range(3 * FRAMES * BATCHES))


def upload_at_once(key, batches):
    with ThreadPoolExecutor(len(batches)) as pool:
        list(pool.map(lambda batch: upload(key, batch), batches))


def check_four_batches_at_once(admin, north):
    register(admin, 3, FIELDS)
    parts = [range(start, start + 2_000) for start in range(0, 8_000, 2_000)]
    upload_at_once(north, [marker(3) + b"".join(frame(0, struct.pack(">3I", n, n, n)) for n in part) for part in parts])
    rows = download_by_field(admin, 3)[1:]
    assert len(rows) == 8_000 and all(row[2] == row[3] == row[4] for row in rows), len(rows)
    for part in parts:
        assert [int(row[2]) for row in rows if int(row[2]) in part] == list(part)


def check_one_batch_twice_at_once(admin, north):
    register(admin, 2, [{"name": name, "width": 8, "signed": False, "scale": 1} for name in "ab"])
    times = range(1_800_000_000, 1_800_006_000)
    upload_at_once(north, [marker(2) + b"".join(frame(seconds, b"\x09\x01") for seconds in times)] * 2)
    shown = [time.strftime("%Y-%m-%dT%H:%M:%S.000Z", time.gmtime(seconds)) for seconds in times]
    assert download_by_field(admin, 2)[1:] == [["north", text, "9", "1"] for text in shown for _ in range(2)]


with running() as (_, admin):
    check_downloading_meanwhile(admin)
    north = add_sensor(admin, "north")
    check_four_batches_at_once(admin, north)
    check_one_batch_twice_at_once(admin, north)

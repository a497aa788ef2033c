#!/usr/bin/env python3
"""A sensor whose clock is stuck has four uploads under way at a time, so their readings' ids
interleave, while an operator downloads by field. No value may be lost, repeated or misplaced."""
import struct
from concurrent.futures import ThreadPoolExecutor

from service import add_sensor, download_by_field, frame, marker, register, running, upload

FIELDS = [{"name": name, "width": 32, "signed": False, "scale": 1} for name in "abc"]
BATCHES, FRAMES = 12, 2_000


def batch(number):
    """Each value is different, and says which field it's of."""
    firsts = range(3 * FRAMES * number, 3 * FRAMES * (number + 1), 3)
    return marker(1) + b"".join(frame(0, struct.pack(">3I", n, n + 1, n + 2)) for n in firsts)


def values_found(admin):
    header, *rows = download_by_field(admin, 1)
    assert header == ["sensor", "time", "a", "b", "c"]
    assert all(len(row) == 5 and row[:2] == ["stuck", "1970-01-01T00:00:00.000Z"] and any(row[2:]) for row in rows)
    cells = [(column, int(cell)) for row in rows for column, cell in enumerate(row[2:]) if cell]
    assert all(value % 3 == column for column, value in cells)
    values = {value for _, value in cells}
    assert len(values) == len(cells)
    return values


with running() as (_, admin):
    register(admin, 1, FIELDS)
    key = add_sensor(admin, "stuck")
    with ThreadPoolExecutor(4) as pool:
        found = set()
        for _ in pool.map(lambda number: upload(key, batch(number)), range(BATCHES)):
            earlier, found = found, values_found(admin)
            assert earlier <= found
    assert found == set(range(3 * FRAMES * BATCHES))

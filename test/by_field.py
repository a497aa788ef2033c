#!/usr/bin/env python3
"""A sensor has several uploads for the same seconds under way at a time, while an operator downloads
by field. Each frame has to get one whole row, and no value may be lost, repeated or misplaced."""
import random, struct, time
from concurrent.futures import ThreadPoolExecutor
from urllib.parse import quote

from service import add_sensor, download_by_field, fields_named, frame, marker, register, running, upload

FIELDS = fields_named("abc", width=32)
BATCHES, FRAMES = 12, 2_000
LONGEST_IN = 498  # A search can make 499 comparisons, and the `in` itself counts as one.


def batch(number):
    """Each value is different, and says which batch, frame and field it's of."""
    firsts = range(3 * FRAMES * number, 3 * FRAMES * (number + 1), 3)
    return marker(1) + b"".join(frame(0, struct.pack(">3I", n, n + 1, n + 2)) for n in firsts)


def values_found(admin, query="", matches=lambda value: True):
    header, *rows = download_by_field(admin, 1, query)
    assert header == ["sensor", "time", "a", "b", "c"]
    for row in rows:
        first = min(int(cell) for cell in row[2:] if cell) // 3 * 3
        cells = [str(value) if matches(value) else "" for value in range(first, first + 3)]
        assert row == ["stuck", "1970-01-01T00:00:00.000Z", *cells], row
    values = [int(cell) for row in rows for cell in row[2:] if cell]
    assert sorted(values, key=lambda value: value // (3 * FRAMES)) == sorted(set(values)), "each batch is in order"
    return set(values)


def check_downloading_meanwhile(admin):
    register(admin, 1, FIELDS)
    key = add_sensor(admin, "stuck")
    with ThreadPoolExecutor(4) as pool:
        found = set()
        for _ in pool.map(lambda number: upload(key, batch(number)), range(BATCHES)):
            earlier, found = found, values_found(admin)
            assert earlier <= found
    assert found == set(range(3 * FRAMES * BATCHES))


def check_drawn_filters(admin):
    """Each leaves a different part of each of 200 neighboring frames."""
    rng = random.Random(1)
    for size in [LONGEST_IN] + [rng.randint(1, LONGEST_IN) for _ in range(10)]:
        start = rng.randrange(3 * FRAMES * BATCHES - 600)
        kept = set(rng.sample(range(start, start + 600), size))
        query = "filter=" + quote(f"raw in ({','.join(map(str, kept))})")
        assert values_found(admin, query, lambda value: value in kept) == kept


def upload_at_once(key, batches):
    with ThreadPoolExecutor(len(batches)) as pool:
        list(pool.map(lambda batch: upload(key, batch), batches))


def check_four_batches_at_once(admin, north):
    register(admin, 3, FIELDS)
    parts = [range(start, start + 2_000) for start in range(0, 8_000, 2_000)]
    upload_at_once(north, [marker(3) + b"".join(frame(0, struct.pack(">3I", n, n, n)) for n in part) for part in parts])
    rows = download_by_field(admin, 3)[1:]
    assert len(rows) == 8_000 and all(row[2] == row[3] == row[4] for row in rows), len(rows)
    for part in parts:
        assert [int(row[2]) for row in rows if int(row[2]) in part] == list(part)


def check_one_batch_twice_at_once(admin, north):
    register(admin, 2, fields_named("ab", width=8))
    times = range(1_800_000_000, 1_800_006_000)
    upload_at_once(north, [marker(2) + b"".join(frame(seconds, b"\x09\x01") for seconds in times)] * 2)
    shown = [time.strftime("%Y-%m-%dT%H:%M:%S.000Z", time.gmtime(seconds)) for seconds in times]
    assert download_by_field(admin, 2)[1:] == [["north", text, "9", "1"] for text in shown for _ in range(2)]


with running() as (_, admin):
    check_downloading_meanwhile(admin)
    check_drawn_filters(admin)
    north = add_sensor(admin, "north")
    check_four_batches_at_once(admin, north)
    check_one_batch_twice_at_once(admin, north)

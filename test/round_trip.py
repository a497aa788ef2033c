#!/usr/bin/env python3
"""Sensors pack random numbers by random schemas and upload them at once. Each sensor's download has
to hold just the numbers that it packed, including those for a version that's only registered
afterward. The packing shares nothing with the program's decoder."""
import operator, random
from concurrent.futures import ThreadPoolExecutor
from datetime import datetime, timezone
from decimal import Context, Decimal, Inexact
from urllib.parse import quote

from service import (
    add_sensor, download, download_by_field, frame, marker, pages, register, running, upload, wait_for_decoding,
)

SCALES = ["1", "0.1", "0.0625", "250", "0.000000000000000001", "123456789.123456789", "9223372036854775807"]
EXACT = Context(prec=100, traps=[Inexact])
REGISTERED_LATER = range(900, 910)


def random_scale(rng):
    """Scripts compute scales as floats, such as a range over a converter's steps."""
    computed = rng.choice([1, 3.3, 5, 180, 360]) / (2 ** rng.randint(8, 48) - rng.randint(0, 1))
    return rng.choice([rng.choice(SCALES), repr(computed), f"{rng.randrange(1, 10**18)}e-{rng.randint(0, 36)}"])


def value_of(number, scale):
    """It has as many places as the scale, apart from any zeros at the end of that."""
    return format(EXACT.multiply(number, EXACT.normalize(Decimal(scale))), "f")


def random_fields(rng):
    return [
        {"name": f"f{n}", "width": rng.randint(1, 64), "signed": rng.random() < 0.5, "scale": random_scale(rng)}
        for n in range(rng.randint(1, 9))
    ]


def random_number(rng, field):
    low = -(2 ** (field["width"] - 1)) if field["signed"] else 0
    high = low + 2 ** field["width"] - 1
    return rng.choice([low, high, rng.randint(low, high), rng.randint(low, high)])


def pack(rng, fields, numbers):
    bits = "".join(format(n % 2 ** f["width"], f"0{f['width']}b") for f, n in zip(fields, numbers))
    bits += "".join(rng.choice("01") for _ in range(-len(bits) % 8))
    return int(bits, 2).to_bytes(len(bits) // 8, "big")


def run_sensor(name, key, schemas):
    """Uploads batches, and returns the rows that they should end up as, and the payloads that stay held."""
    rng, rows, short = random.Random(name), [], []
    for _ in range(20):
        batch, rejected, held, late_rows, version = b"", [], 0, [], None
        for position in range(30):
            if rng.random() < 0.4:
                version = rng.choice([*schemas])
                batch += marker(version)
            fields = schemas.get(version, schemas[0])
            numbers = [random_number(rng, field) for field in fields]
            payload, seconds = pack(rng, fields, numbers), rng.choice([rng.randrange(2**32), rng.randrange(3)])
            held += version in REGISTERED_LATER
            if version is None:
                rejected.append({"frame": position, "reason": "no_marker"})
            elif rng.random() < 0.2:
                payload = payload[:-1]
                if version in REGISTERED_LATER:
                    short.append((version, seconds, payload.hex()))
                else:
                    rejected.append({"frame": position, "reason": "too_short"})
            else:
                time = datetime.fromtimestamp(seconds, timezone.utc).strftime("%Y-%m-%dT%H:%M:%S.000Z")
                into = late_rows if version in REGISTERED_LATER else rows
                for field, n in zip(fields, numbers):
                    into.append([name, field["name"], time, value_of(n, field["scale"]), str(n), str(version)])
            batch += frame(seconds, payload)
        receipt = upload(key, batch)
        assert (receipt["rejected"], receipt["held"]) == (rejected, held)
        rows += late_rows
    return sorted(rows, key=lambda row: row[2]), sorted(short, key=lambda held: held[:2])


def check_filters(admin, name, rows, rng):
    """The bounds are stored values, and numbers that only differ from those in the 37th place."""
    for row in rng.sample(rows, 4):
        for nudge in ["-1e-37", "0", "1e-37"]:
            bound = EXACT.add(Decimal(row[3]), Decimal(nudge))
            for sign, holds in [("<", operator.lt), ("=", operator.eq), (">", operator.gt)]:
                found = download(admin, f"sensor={name}&filter=" + quote(f"value {sign} {bound:f}"))
                assert found == [other for other in rows if holds(Decimal(other[3]), bound)], (name, sign, bound)


def check_by_field(admin, version, fields, rows):
    """Each frame has a row, and many share their sensor and time. `rows` has each sensor's in order."""
    readings = sorted((row for row in rows if row[5] == str(version)), key=lambda row: (row[2], row[0]))
    frames = [readings[at : at + len(fields)] for at in range(0, len(readings), len(fields))]
    header = ["sensor", "time", *(field["name"] for field in fields)]
    expected = [[sent[0][0], sent[0][2], *(row[3] for row in sent)] for sent in frames]
    assert download_by_field(admin, version) == [header, *expected], version


with running() as (_, admin):
    rng = random.Random(1)
    schemas = {version: random_fields(rng) for version in [*range(20), 256, 65535, *REGISTERED_LATER]}
    for version in schemas.keys() - REGISTERED_LATER:
        register(admin, version, schemas[version])

    keys = {f"sensor_{n}": add_sensor(admin, f"sensor_{n}") for n in range(12)}
    with ThreadPoolExecutor(len(keys)) as pool:
        expected = list(pool.map(lambda name: run_sensor(name, keys[name], schemas), keys))

    for version in REGISTERED_LATER:
        register(admin, version, schemas[version])
    wait_for_decoding(admin)

    pairs = [(item["sensor"], item["version"]) for item in pages(admin, "/held")]
    for name, (rows, short) in zip(keys, expected):
        listed = [(v, item["payload"]) for s, v in pairs if s == name for item in pages(admin, f"/held/{s}/{v}")]
        assert listed == [(version, payload) for version, _, payload in short], name
        assert download(admin, f"sensor={name}") == rows, name
        check_filters(admin, name, rows, rng)

    for version, fields in schemas.items():
        check_by_field(admin, version, fields, [row for rows, _ in expected for row in rows])

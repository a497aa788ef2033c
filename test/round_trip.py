#!/usr/bin/env python3
"""Sensors pack random numbers by random schemas and upload them at once. Each sensor's download has
to hold just the numbers that it packed. The packing shares nothing with the program's decoder."""
import random
from concurrent.futures import ThreadPoolExecutor
from datetime import datetime, timezone
from fractions import Fraction

from service import add_sensor, download, frame, marker, register, running, upload

SCALES = ["1", "0.1", "0.0625", "250", "0.000000000000000001", "123456789.123456789"]
UNREGISTERED = 999


def random_fields(rng):
    return [
        {"name": f"f{n}", "width": rng.randint(1, 64), "signed": rng.random() < 0.5, "scale": rng.choice(SCALES)}
        for n in range(rng.randint(1, 9))
    ]


def random_number(rng, field):
    low = -(2 ** (field["width"] - 1)) if field["signed"] else 0
    high = low + 2 ** field["width"] - 1
    return rng.choice([low, high, rng.randint(low, high), rng.randint(low, high)])


def pack(rng, fields, numbers):
    bits = "".join(format(n % 2 ** f["width"], f"0{f['width']}b") for f, n in zip(fields, numbers))
    bits += "".join(rng.choice("01") for _ in range(-len(bits) % 8))
    return int(bits, 2).to_bytes(len(bits) // 8, "big")


def run_sensor(name, key, schemas):
    """Uploads batches, and returns the rows that they should have stored."""
    rng, rows = random.Random(name), []
    for _ in range(20):
        batch, rejected, version = b"", [], None
        for position in range(30):
            if rng.random() < 0.4:
                version = rng.choice([*schemas, UNREGISTERED])
                batch += marker(version)
            fields = schemas.get(version, schemas[0])
            numbers = [random_number(rng, field) for field in fields]
            payload, seconds = pack(rng, fields, numbers), rng.randrange(2**32)
            if version not in schemas:
                rejected.append({"frame": position, "reason": "no_marker" if version is None else "unknown_version"})
            elif rng.random() < 0.2:
                payload = payload[:-1]
                rejected.append({"frame": position, "reason": "too_short"})
            else:
                time = datetime.fromtimestamp(seconds, timezone.utc).strftime("%Y-%m-%dT%H:%M:%S.000Z")
                for field, n in zip(fields, numbers):
                    rows.append([name, field["name"], time, n * Fraction(field["scale"]), n, version])
            batch += frame(seconds, payload)
        assert upload(key, batch)["rejected"] == rejected
    return sorted(rows, key=lambda row: row[2])


with running() as (_, admin):
    rng = random.Random(1)
    schemas = {version: random_fields(rng) for version in [*range(20), 256, 65535]}
    for version, fields in schemas.items():
        register(admin, version, fields)

    keys = {f"sensor_{n}": add_sensor(admin, f"sensor_{n}") for n in range(12)}
    with ThreadPoolExecutor(len(keys)) as pool:
        expected = list(pool.map(lambda name: run_sensor(name, keys[name], schemas), keys))

    for name, rows in zip(keys, expected):
        found = download(admin, f"sensor={name}")
        assert [[*row[:3], Fraction(row[3]), int(row[4]), int(row[5])] for row in found] == rows, name

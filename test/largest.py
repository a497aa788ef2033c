#!/usr/bin/env python3
"""Sends the largest schema, saved search, batches, filter, rows and held frames that the limits allow, and revokes a busy key."""
import itertools, json, time
from concurrent.futures import ThreadPoolExecutor
from urllib.parse import quote

from service import (
    LONGEST_SCALE, add_sensor, call, download, download_by_field, fields_named, frame, has_readings, longest_names,
    marker, pages, register, running, send, sql, upload, wait_for_decoding,
)

MAX_BODY, MAX_READINGS = 65_536, 100_000


def one_bit_fields(how_many, padding):
    return fields_named(longest_names(how_many, padding), width=1, signed=True, scale=LONGEST_SCALE)


def filled_with(version, record):
    return marker(version) + record * ((MAX_BODY - 3) // len(record))


def check_largest_json(admin):
    """What's within the limits is accepted and reads back, however a client spells its JSON."""
    characters = ["x", '"', "\x01", "\N{DEGREE SIGN}", "\N{THERMOMETER}"]
    spellings = [{"ensure_ascii": False, "separators": (",", ":")}, {"ensure_ascii": True, "indent": 8}]
    for version, (character, spelling) in enumerate(itertools.product(characters, spellings), 65_000):
        fields = fields_named(longest_names(500, character), width=64, scale=LONGEST_SCALE)
        schema = {"version": version, "fields": fields}
        call("POST", "/schemas", admin, json.dumps(schema, **spelling), 201)
        assert json.loads(call("GET", "/schemas", admin))["items"][-1] == schema

        search = {"name": f"{version}".rjust(100, character), "filter": f"field = '{character * 9_990}'"}
        call("POST", "/searches", admin, json.dumps(search, **spelling), 201)
        saved = json.loads(call("GET", "/searches", admin))["items"][-1]
        assert search.items() <= saved.items()
        assert download(admin, f"saved={saved['id']}") == []
        assert [len(row) for row in download_by_field(admin, version, f"saved={saved['id']}")] == [502]


def check_largest_batches(admin):
    register(admin, 1, one_bit_fields(500, "x"))
    register(admin, 2, one_bit_fields(200, "\N{THERMOMETER}"))
    name = "s" * 64
    key = add_sensor(admin, name)
    (widest, longest_names) = (frame(1, b"\xff" * 63), frame(2, b"\xff" * 25))

    call("POST", "/batches", key, filled_with(1, widest), 413)
    call("POST", "/batches", key, filled_with(2, longest_names), 413)
    call("POST", "/batches", key, marker(1) + widest * 201, 413)
    call("POST", "/batches", key, marker(1) + frame(1, bytes(MAX_BODY - 9)), 413)
    assert len(upload(key, filled_with(1, frame(1, b"")))["rejected"]) == 9_361
    longest_receipt = upload(key, filled_with(1, frame(1, b"")), "longest")
    assert len(longest_receipt["rejected"]) == 9_361
    assert upload(key, filled_with(1, frame(1, b"")), "longest") == longest_receipt
    assert upload(key, filled_with(999, frame(1, b"")))["held"] == 9_361
    assert upload(key, b"".join(map(marker, range(MAX_BODY // 3))))["frames"] == 0
    assert download(admin, "") == []

    assert upload(key, marker(1) + frame(1, bytes(MAX_BODY - 10)))["readings"] == 500
    assert upload(key, marker(2) + longest_names * 500)["readings"] == MAX_READINGS
    rows = download(admin, f"sensor={name}&from=1970-01-01T00:00:02Z")
    assert len(rows) == MAX_READINGS and {row[3] for row in rows} == {f"-{LONGEST_SCALE}"}

    widest_filter = " or ".join(f"value = {n}" for n in range(499))
    assert len(download(admin, f"filter={quote(widest_filter)}")) == 500
    assert [row[2:] for row in download_by_field(admin, 1, f"filter={quote(widest_filter)}")[1:]] == [["0." + "0" * 36] * 500]
    assert [row[2:] for row in download_by_field(admin, 2)[1:]] == [[f"-{LONGEST_SCALE}"] * 200] * 500
    call("GET", f"/readings?filter={quote('(' * 5_000 + 'true' + ')' * 5_000)}", admin, status=400)


def check_most_cells(admin):
    """A filter leaves one reading in each of the widest rows, for more than a page."""
    register(admin, 4, one_bit_fields(500, "x"))

    # Uploading these with the rest of their frames would take minutes.
    sql(f"""
        insert into reading (sensor, field, time, version, raw, value)
        select '{"s" * 64}', '{"x" * 61}499', to_timestamp(n), 4, -1, -{LONGEST_SCALE} from generate_series(1, 12000) n""")
    rows = download_by_field(admin, 4, f"field={'x' * 61}499")[1:]
    assert len(rows) == 12_000 and all(row[2:] == [""] * 499 + [f"-{LONGEST_SCALE}"] for row in rows)


def check_largest_held(admin):
    """Holds the most frames and the most versions that a batch can, and then over a turn of the longest frames."""
    name = "h" * 64
    key = add_sensor(admin, name)
    call("DELETE", f"/held/{'s' * 64}/999", admin, status=204)
    call("POST", "/batches", key, marker(3) + frame(1, b"") + marker(1) + frame(1, bytes(63)) * 201, 413)
    assert pages(admin, "/held") == []

    longest = bytes(range(256)) * 255 + bytes(MAX_BODY - 10 - 256 * 255)
    for _ in range(260):
        assert upload(key, marker(3) + frame(1, longest))["held"] == 1
    assert [item["payload"] for item in pages(admin, f"/held/{name}/3")] == [longest.hex()] * 260
    register(admin, 3, fields_named(["first"], width=16))
    wait_for_decoding(admin)
    assert [row[3] for row in download(admin, f"sensor={name}")] == ["1"] * 260

    versions = range(1_000, 1_000 + MAX_BODY // 10)
    assert upload(key, b"".join(marker(version) + frame(1, b"") for version in versions))["held"] == len(versions)
    assert [item["version"] for item in pages(admin, "/held")] == list(versions)


def check_revoking_a_busy_key(admin):
    """The uploads overlap, so there's no moment at which none holds the key."""
    key = add_sensor(admin, "stolen")

    def flood(_):
        for _ in range(300):
            status, _ = send("POST", "/batches", key, marker(1) + frame(3, bytes(63)) * 4)
            if status != 200:
                return status

    with ThreadPoolExecutor(4) as pool:
        statuses = pool.map(flood, range(4))
        while not has_readings(admin, "stolen"):
            time.sleep(0.05)
        call("DELETE", "/sensors/stolen/key", admin, status=204)
        stored = len(download(admin, "sensor=stolen"))
        assert list(statuses) == [401] * 4
    assert len(download(admin, "sensor=stolen")) == stored


with running() as (_, admin):
    check_largest_json(admin)
    check_largest_batches(admin)
    check_most_cells(admin)
    check_largest_held(admin)
    check_revoking_a_busy_key(admin)

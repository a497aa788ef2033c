#!/usr/bin/env python3
"""Has two copies of the server decode held frames, after a kill, beside uploads and during a discard."""
import contextlib, os, subprocess, time
from concurrent.futures import ThreadPoolExecutor

from service import (
    add_sensor, call, count, download, fields_named, frame, has_readings, locking, marker, pages, register, running,
    sql, upload, wait_for_decoding,
)

T = 1_800_000_000
BITS = fields_named([f"f{n}" for n in range(500)], width=1)
BYTES = fields_named("abc", width=8)


@contextlib.contextmanager
def second_copy():
    settings = dict(os.environ, PORT=str(int(os.environ["PORT"]) + 1))
    with subprocess.Popen([os.environ["PROGRAM"]], env=settings) as server:
        try:
            yield
            assert server.poll() is None
        finally:
            server.terminate()


def hold_and_kill():
    """The frames have more readings than a batch may."""
    with running() as (server, admin):
        batch = marker(4) + b"".join(frame(T + n, b"\xff" * 63) for n in range(300))
        assert upload(add_sensor(admin, "north"), batch)["held"] == 300
        register(admin, 4, BITS)
        server.kill()


def check_after_kill(admin):
    wait_for_decoding(admin)
    assert pages(admin, "/held") == []
    rows = download(admin, "sensor=north")
    assert [(row[1], row[3]) for row in rows] == [(field["name"], "1") for field in BITS] * 300
    assert len({(row[1], row[2]) for row in rows}) == 150_000


def check_registering_during_uploads(admin):
    key = add_sensor(admin, "south")
    with ThreadPoolExecutor(4) as pool:
        uploads = [pool.submit(upload, key, marker(2) + frame(T + n, b"\xbf\xed\x4a")) for n in range(200)]
        uploads[20].result()
        register(admin, 2, BYTES)
        assert {(done.result()["held"], done.result()["readings"]) for done in uploads} <= {(1, 0), (0, 3)}
    wait_for_decoding(admin)
    assert pages(admin, "/held") == []
    rows = download(admin, "sensor=south")
    assert [row[3] for row in rows] == ["191", "237", "74"] * 200
    assert len({(row[1], row[2]) for row in rows}) == 600


def check_discarding_a_long_backlog(admin):
    """The backlog has 23 million readings, so both copies are still at work when it's discarded."""
    key = add_sensor(admin, "stolen")
    for _ in range(50):
        assert upload(key, marker(5) + frame(T, bytes(63)) * 936)["held"] == 936
    register(admin, 5, BITS)
    while not has_readings(admin, "stolen"):
        time.sleep(0.05)

    with ThreadPoolExecutor(4) as pool:
        receipts = pool.map(lambda n: upload(key, marker(2) + frame(T + 1, bytes(3))), range(4))
        assert [receipt["readings"] for receipt in receipts] == [3] * 4
    assert pages(admin, "/held")[0]["waiting"] > 0

    # A lock on the newest held frame holds the discard up.
    with ThreadPoolExecutor(1) as pool, locking("held_frame order by id desc limit 1") as is_held_up:
        discard = pool.submit(call, "DELETE", "/held/stolen/5", admin, status=204)
        while not is_held_up():
            assert not discard.done(), discard.result()
            time.sleep(0.05)

        # The discard doesn't lock this frame, so a turn would mark it as too short.
        before = count("reading where version = 5")
        sql("insert into held_frame (sensor, version, unix_seconds, payload) values ('south', 5, 0, '')")
        time.sleep(2)
        assert count("held_frame where too_short") == 0, "the version is paused"

    discard.result()
    wait_for_decoding(admin)
    assert [(item["sensor"], item["too_short"]) for item in pages(admin, "/held")] == [("south", 1)]
    decoded = [row[1] for row in download(admin, "sensor=stolen&filter=version%3D5")]
    assert decoded == [field["name"] for field in BITS] * (len(decoded) // 500), "each frame is whole"
    assert len(decoded) == before


hold_and_kill()
with second_copy(), running() as (_, admin):
    check_after_kill(admin)
    check_registering_during_uploads(admin)
    check_discarding_a_long_backlog(admin)

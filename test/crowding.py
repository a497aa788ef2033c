#!/usr/bin/env python3
"""One sensor sends 32 of the largest batches at once, which reach all of the server's cores, and
later stalls partway through five bodies. It mustn't hold up another sensor, or itself."""
import contextlib, http.client, json, os
from concurrent.futures import ThreadPoolExecutor, as_completed

from service import add_sensor, call, count, fields_named, frame, locking, marker, register, running, send, upload

FIELDS = fields_named([f"f{n}" for n in range(500)], width=1)
LARGEST, SMALL = marker(1) + frame(1, bytes(63)) * 200, marker(1) + frame(2, bytes(63))


def begin_upload(key, idempotency_key, start, size):
    connection = http.client.HTTPConnection("127.0.0.1", int(os.environ["PORT"]), timeout=120)
    headers = {"authorization": f"Bearer {key}", "idempotency-key": idempotency_key, "content-length": str(size)}
    connection.request("POST", "/batches", start, headers)
    return connection


def check_flood(north, south):
    def send(n):
        return n, begin_upload(north, f"b{n}", LARGEST, len(LARGEST)).getresponse()

    with ThreadPoolExecutor(32) as pool:
        # The sensor's readings refer to this row, so none of its uploads can end.
        with locking("sensor where name = 'north'"):
            replies = (done.result() for done in as_completed([pool.submit(send, n) for n in range(32)]))
            refused = [next(replies) for _ in range(28)]
            statuses = {(reply.status, reply.getheader("retry-after")) for _, reply in refused}
            assert statuses == {(429, "1")}, statuses
            assert upload(south, SMALL)["readings"] == 500
        assert [reply.status for _, reply in replies] == [200] * 4

    assert count("reading where sensor = 'north'") == 400_000
    assert upload(north, SMALL, f"b{refused[0][0]}")["readings"] == 500, "its idempotency key wasn't used up"
    assert count("reading where sensor = 'north'") == 400_500


def check_stalled_bodies(north):
    for _ in range(5):
        call("POST", "/batches", north, b"\x00", 400)
    stalled = [begin_upload(north, f"s{n}", SMALL[:9], len(SMALL)) for n in range(5)]
    assert upload(north, SMALL)["readings"] == 500
    for connection in stalled:
        connection.send(SMALL[9:])
        assert json.load(connection.getresponse())["readings"] == 500


with running() as (_, admin):
    register(admin, 1, FIELDS)
    north, south = add_sensor(admin, "north"), add_sensor(admin, "south")
    check_flood(north, south)
    check_stalled_bodies(north)

#!/usr/bin/env python3
"""Holds up a download by not reading it, and meanwhile uploads more or stops the server."""
import http.client, os, signal, socket
from datetime import datetime

from service import add_sensor, fields_named, frame, marker, register, running, sheet_of, upload

# The file is some 30 MB, which is far more than the sockets' buffers hold.
FIELDS = fields_named(["\N{THERMOMETER}" * 62 + f"{n:02}" for n in range(100)], width=8)
FIRST_TIMES = range(0, 2_000, 2)


def frames(times, number):
    return marker(1) + b"".join(frame(time, bytes([number] * len(FIELDS))) for time in times)


def begin_download(token, protocol="HTTP/1.1"):
    """Returns the reply once its headers have arrived."""
    connection = socket.socket()
    connection.setsockopt(socket.SOL_SOCKET, socket.SO_RCVBUF, 65_536)
    connection.settimeout(120)
    connection.connect(("127.0.0.1", int(os.environ["PORT"])))
    connection.sendall(f"GET /readings.csv {protocol}\r\nhost: 127.0.0.1\r\nauthorization: Bearer {token}\r\n\r\n".encode())
    reply = http.client.HTTPResponse(connection)
    reply.begin()
    connection.close()  # The reply keeps it open.
    return reply


def check_uploads_meanwhile(admin, key):
    reply = begin_download(admin)
    # These times are before the download's place, at it and after it, and half tie with stored ones.
    later_times = range(0, 2_000, 25)
    upload(key, frames(later_times, 2))
    rows = sheet_of(reply.read())[1:]
    found = [(int(datetime.strptime(row[2], "%Y-%m-%dT%H:%M:%S.%f%z").timestamp()), int(row[3]), row[1]) for row in rows]

    def readings(times, number):
        return {(time, number, field["name"]) for time in times for field in FIELDS}

    assert found == sorted(set(found)), "each comes once, in order"
    assert readings(FIRST_TIMES, 1) <= set(found) <= readings(FIRST_TIMES, 1) | readings(later_times, 2)
    assert 0 < len(set(found) & readings(later_times, 2)) < len(readings(later_times, 2)), "the two overlapped"


def check_broken_off(protocol, stop):
    with running() as (server, admin):
        reply = begin_download(admin, protocol)
        assert reply.status == 200
        server.send_signal(stop)
        server.wait()
        try:
            size = len(reply.read())
        except (http.client.IncompleteRead, ConnectionResetError):
            return
        raise AssertionError(f"in {protocol}, {size} bytes passed for the whole file after {stop.name}")


with running() as (_, admin):
    register(admin, 1, FIELDS)
    key = add_sensor(admin, "s" * 64)
    for half in [FIRST_TIMES[:500], FIRST_TIMES[500:]]:
        upload(key, frames(half, 1))
    check_uploads_meanwhile(admin, key)

# HTTP/1.0 has no mark for the end of a body, and some proxies still speak it.
for protocol in ["HTTP/1.1", "HTTP/1.0"]:
    for stop in [signal.SIGTERM, signal.SIGKILL]:
        check_broken_off(protocol, stop)

"""Fills the database and times downloads, for the scripts beside this file."""
import hashlib, pathlib, random, sys, time
from concurrent.futures import ThreadPoolExecutor

sys.path.append(str(pathlib.Path(__file__).resolve().parent.parent / "test"))
from service import add_sensor, call, fields_named, frame, marker, register, running, sql, upload

FIELDS = fields_named([f"f{n}" for n in range(8)], width=8)
DOWNLOADS = ["/readings.csv", "/schemas/2/readings.csv"]
MINUTES = range(1_800_000_000, 1_800_000_000 + 60 * 60_000, 60)


def fill(admin, sensors, times):
    """Adds the sensors, and has each upload a frame of version 2 for each of the times."""

    def upload_all(key):
        for start in range(0, len(times), 4_000):
            frames = (frame(seconds, random.randbytes(8)) for seconds in times[start : start + 4_000])
            upload(key, marker(2) + b"".join(frames))

    with ThreadPoolExecutor(3) as pool:
        list(pool.map(upload_all, [add_sensor(admin, name) for name in sensors]))


def timed(admin, target):
    """Returns the seconds that a download took, and its file's lines and hash."""
    start = time.monotonic()
    content = call("GET", target, admin)
    seconds = time.monotonic() - start
    print(f"{seconds:.1f} s for {target}", flush=True)
    return seconds, (content.count(b"\n"), hashlib.sha256(content).digest())

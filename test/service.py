"""Starts the built program for the scripts beside this file, calls it, and reaches into its database."""
import contextlib, csv, io, json, os, struct, subprocess, time, urllib.error, urllib.request

PASSWORD = "a password for the scripts"
LONGEST_SCALE = "0.000000000000000000123456789012345678"
PSQL = ["psql", "--no-psqlrc", "--quiet", "--tuples-only", "--no-align", os.environ["DATABASE_URL"]]


def send(method, path, token=None, body=None, idempotency_key=None):
    """Sends bytes as they are and anything else as JSON, which a str already is. Returns the reply's status and bytes."""
    headers = {"authorization": f"Bearer {token}"} if token else {}
    if idempotency_key:
        headers["idempotency-key"] = idempotency_key
    if isinstance(body, bytes):
        headers["content-type"] = "application/octet-stream"
    elif body is not None:
        headers["content-type"] = "application/json"
        body = (body if isinstance(body, str) else json.dumps(body)).encode()
    request = urllib.request.Request(os.environ["URL"] + path, body, headers, method=method)
    try:
        reply = urllib.request.urlopen(request, timeout=300)
    except urllib.error.HTTPError as refusal:
        reply = refusal
    return reply.status, reply.read()


def call(method, path, token=None, body=None, status=200, idempotency_key=None):
    """Like `send`, but checks the reply's status, and returns only its bytes."""
    found, content = send(method, path, token, body, idempotency_key)
    assert found == status, (method, path, found, content[:300])
    return content


@contextlib.contextmanager
def running():
    """Yields the server's process, and the admin's token."""
    settings = dict(os.environ, ADMIN_NAME="admin", ADMIN_PASSWORD=PASSWORD)
    server = subprocess.Popen([os.environ["PROGRAM"]], env=settings)
    try:
        for _ in range(600):
            with contextlib.suppress(OSError):
                call("GET", "/healthz")
                break
            time.sleep(0.1)
        login = call("POST", "/login", body={"name": "admin", "password": PASSWORD})
        yield server, json.loads(login)["token"]
    finally:
        server.terminate()
        server.wait()


def sql(statements):
    """Returns what the last one selects."""
    return subprocess.check_output([*PSQL, "--command", statements], text=True).strip()


def count(rows):
    """`rows` is what follows `from` in a query."""
    return int(sql(f"select count(*) from {rows}"))


@contextlib.contextmanager
def locking(rows):
    """Keeps the rows locked, and fails if there are none. Yields a function that says whether anyone is waiting for them."""
    with subprocess.Popen(PSQL, stdin=subprocess.PIPE, stdout=subprocess.PIPE, text=True) as session:
        lock = f"begin; select pg_backend_pid(), count(*) from (select from {rows} for update) locked;"
        print(lock, file=session.stdin, flush=True)
        pid, locked = map(int, session.stdout.readline().split("|"))
        assert locked > 0, rows
        yield lambda: count(f"pg_stat_activity where {pid} = any(pg_blocking_pids(pid))") > 0


def fields_named(names, width, signed=False, scale=1):
    return [{"name": name, "width": width, "signed": signed, "scale": scale} for name in names]


def longest_names(how_many, padding="\N{THERMOMETER}"):
    """Returns names of 64 characters, which end in 000, 001 and so on."""
    return [f"{n:03}".rjust(64, padding) for n in range(how_many)]


def register(admin, version, fields):
    call("POST", "/schemas", admin, {"version": version, "fields": fields}, 201)


def add_sensor(admin, name):
    """Returns its key."""
    call("POST", "/sensors", admin, {"name": name}, 201)
    return json.loads(call("POST", f"/sensors/{name}/key", admin, {"password": PASSWORD}, 201))["key"]


def marker(version):
    return struct.pack(">BH", 1, version)


def frame(seconds, payload):
    return struct.pack(">BIH", 2, seconds, len(payload)) + payload


def upload(key, batch, idempotency_key=None):
    return json.loads(call("POST", "/batches", key, batch, idempotency_key=idempotency_key))


def has_readings(token, sensor):
    return json.loads(call("GET", f"/readings?sensor={sensor}&limit=1", token))["items"] != []


def sheet_of(content):
    return list(csv.reader(io.StringIO(content.decode("utf-8-sig"))))


def download(token, query):
    """Returns the rows below the header."""
    return sheet_of(call("GET", f"/readings.csv?{query}", token))[1:]


def download_by_field(token, version, query=""):
    """Returns the header too."""
    return sheet_of(call("GET", f"/schemas/{version}/readings.csv?{query}", token))


def pages(token, path):
    """Returns the items of all of a list's pages."""
    items, after = [], ""
    while after is not None:
        page = json.loads(call("GET", f"{path}?after={after}", token))
        items += page["items"]
        after = page.get("next")
    return items


def wait_for_decoding(token):
    deadline = time.monotonic() + 240
    while any(item["waiting"] for item in pages(token, "/held")):
        assert time.monotonic() < deadline, "frames are still waiting"
        time.sleep(0.1)

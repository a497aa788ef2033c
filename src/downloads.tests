import keys
import server/scenarios { TestClient, anonymous, becomes_true, kill, set_peer }
import ./batch { Record }
import ./fixtures { frame, unsigned }
import ./scenes {
  add_sensor, hire, send, session_of, sheet_of, try_registering, try_saving, upload_sample,
  with_server,
}

with scenarios, Keys, keys.KeyChecks = scenes.test_keys()

test "a download has the search's readings" {
  with_server(() => {
    upload_sample()
    otto = hire("otto", "operator")
    reply = otto.get("/readings.csv?sensor=north&field=heat")
    expect reply.header("content-type") == "text/csv; charset=utf-8"
    expect reply.header("content-disposition").contains("readings.csv")
    expect sheet_of(reply) == [
      ["sensor", "field", "time", "value", "raw", "version"],
      ["north", "heat", "1970-01-01T00:01:00.000Z", "-1.5", "-3", "1"],
      ["north", "heat", "1970-01-01T00:02:00.000Z", "2.5", "5", "1"],
    ]

    expect sheet_of(otto.get("/readings.csv?sensor=nobody")).size == 1
    expect otto.get("/readings.csv?filter=colour").status() == 400
    expect anonymous().get("/readings.csv").status() == 401
  })
}

// Stores one reading more than a download's first query finds, and returns the admin. They all have
// one time, so only their order tells the pages apart.
fn upload_two_pages(field: Str = "level") -> TestClient {
  admin = session_of("admin")
  expect try_registering(admin, 1, [unsigned(field, 16)]).status() == 201
  frames = List.filled_by(rows_per_query + 1, at => frame(0, u16(at).be_bytes()))
  receipt = send(add_sensor(admin, "north"), [Record.marker(1)] + frames)
  expect receipt.status() == 200 and receipt.int_at("readings") == frames.size
  admin
}

test "a download of several pages has each reading once, and runs no name as a formula" {
  with_server(() => {
    rows = sheet_of(upload_two_pages(field: "=1+1").get("/readings.csv"))
    expect rows[1..].map(row => row[3]) == List.filled_by(rows_per_query + 1, at => "{at}")
    expect rows[1][1] == "'=1+1"
  })
}

const paths: List<Text> = ["/readings.csv", "/schemas/1/readings.csv"]

test "the longest and the deepest filters that can be saved work on every page of a download" {
  set_time_limit(5m)
  with_server(() => {
    admin = upload_two_pages()
    longest = List.filled(499, "sensor='north'").join(" or ")
    var deepest = "time in (1970-01-01, 1970-01-02) and sensor = 'north'", id = 0
    loop {
      reply = try_saving(admin, "{id}", deepest)
      if reply.status() == 400 { break }
      id = reply.int_at("id")
      deepest = if id % 2 == 1 { "raw < 0 or ({deepest})" } else { "raw >= 0 and ({deepest})" }
    }

    for path in paths {
      for query in ["filter={longest.percent_encode()}", "saved={id}"] {
        expect sheet_of(admin.get("{path}?{query}")).size == 1 + rows_per_query + 1
      }
    }
  })
}

type Trouble = nothing | database_down | database_stalls | server_killed

test "a download that fails after its first page is broken off" {
  (finished, broken) = (1000, 1006)
  (path, trouble) = (each(paths), each(Trouble.all))
  with_server(() => {
    admin = upload_two_pages()
    set_peer("sql", :slow(1s))
    download = admin.stream(path)
    expect download.response.status() == 200
    match trouble {
      :nothing => {}
      :database_down => set_peer("sql", :down)
      :database_stalls => set_peer("sql", :stall)
      :server_killed => kill()
    }

    expect download.wait_for_close(1m) == if trouble is :nothing { finished } else { broken }
  })
}

fn check_whole_under_faults(path: Str) {
  with_server(() => {
    admin = upload_two_pages()
    reply = simulate(() => admin.get(path))
    if reply.end is :status(200) { expect sheet_of(reply).size == 1 + rows_per_query + 1 }
    expect becomes_true(5m, () => admin.get(path).end is :status(200))
  })
}

test "whatever fails, a download that ends well is whole" {
  set_time_limit(5m)
  check_whole_under_faults("/readings.csv")
}

test "whatever fails, a download by field that ends well is whole" {
  set_time_limit(5m)
  check_whole_under_faults("/schemas/1/readings.csv")
}

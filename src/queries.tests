import keys
import server/scenarios
import ./batch { Record }
import ./fixtures { frame }
import ./scenes {
  register_late_fields, register_two_bytes, send, session_of, set_up_two_sensors, sheet_of,
  upload_sample, values_found, with_server,
}

with scenarios, Keys, keys.KeyChecks = scenes.test_keys()

test "a filter narrows a search, and a bad one is refused" {
  with_server(() => {
    upload_sample()
    admin = session_of("admin")
    filter = `value < -1.25 or (field = "level" and raw <= 20)`.percent_encode()
    expect values_found(admin, "filter={filter}") == ["10", "-1.5", "20"]
    expect values_found(admin, "filter={filter}&sensor=north") == ["-1.5", "20"]

    for bad in [
      "value >",
      "colour = 1",
      "frame_id = 1",
      `value = "high"`,
      "sensors.any()",
      "value = $x",
    ] {
      expect admin.get("/readings?filter={bad.percent_encode()}").status() == 400
    }

    expect admin.get("/readings?from=yesterday").status() == 400
    expect admin.get("/readings?sensor=%00").status() == 400
  })
}

test "both downloads take a filter of 499 comparisons, and neither takes more" {
  with_server(() => {
    (admin, _, _) = set_up_two_sensors()
    register_late_fields(admin)
    for (count, status) in [(499, 200), (500, 400)] {
      numbers = List.filled_by(count, n => "raw = {n}").join(" or ")
      dates = List.filled_by(count, n => "{2000 + n}-01-01")
      listed = "time in ({dates[1..].join(",")})"  // The `in` counts as one.
      for filter in [numbers, "time = {dates.join(" or time = ")}", listed] {
        for path in ["/readings.csv", "/schemas/2/readings.csv"] {
          expect admin.get("{path}?filter={filter.percent_encode()}").status() == status
        }
      }
    }
  })
}

test "naming a crowded second or every sensor gives the same files as not naming them" {
  set_time_limit(5m)
  with_server(() => {
    (admin, north, south) = set_up_two_sensors()
    register_two_bytes(admin)
    records = [Record.marker(2)] + List.filled(3_000, frame(0, [9, 1])) + [frame(1, [2, 8])]
    for sensor in [south, north] { expect send(sensor, records).status() == 200 }

    for (path, rows_each, first, second) in [
      ("/readings.csv", 2, "south", "north"),
      ("/schemas/2/readings.csv", 1, "north", "south"),
    ] {
      stuck = sheet_of(admin.get("{path}?to=1970-01-01T00:00:01Z"))
      expect stuck[1..].map(row => row[0])
        == List.filled(3_000 * rows_each, "{first}") + List.filled(3_000 * rows_each, "{second}")
      expect sheet_of(admin.get("{path}?filter={"time = 1970-01-01T00:00:00Z".percent_encode()}"))
        == stuck

      whole = sheet_of(admin.get(path))
      expect whole.size == 1 + 6_002 * rows_each
      expect sheet_of(admin.get("{path}?filter={`sensor in ("north", "south")`.percent_encode()}"))
        == whole
    }
  })
}

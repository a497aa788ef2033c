import keys
import tasks
import server/scenarios { Reply, TestClient, anonymous, as_user }
import server/test_db
import server/two_worlds
import ./batch { Record }
import ./fixtures { frame, signed, t0 }
import ./scenes {
  hire, session_of, try_saving, upload_sample, values_found, values_on_every_route, with_server,
}

with scenarios, Keys, keys.KeyChecks = scenes.test_keys()

test "a saved search can be listed, narrowed, downloaded and deleted" {
  with_server(() => {
    upload_sample()
    otto = hire("otto", "operator")
    id = try_saving(otto, "cold", `field = "heat" and value < 1`).int_at("id")
    expect otto.get("/searches").text_at("items.0.filter") == `field = "heat" and value < 1`
    expect values_found(otto, "saved={id}") == ["0.5", "-1.5"]
    expect values_found(otto, "saved={id}&sensor=north") == ["-1.5"]
    expect otto.get("/readings.csv?saved={id}").body.lines().size == 3

    expect try_saving(otto, "cold", "true").status() == 409
    expect otto.delete("/searches/{id}").status() == 204
    expect otto.get("/readings?saved={id}").status() == 404
  })
}

test "a search that couldn't be run isn't saved" {
  with_server(() => {
    admin = session_of("admin")
    for bad in ["", "value >", "colour = 1", `time = "noon"`] {
      expect try_saving(admin, "bad", bad).status() == 400
    }

    expect admin.get("/searches").int_at("items.size") == 0
  })
}

test "a saved search's name can have 100 characters and its filter 10,000, and no more" {
  with_server(() => {
    admin = session_of("admin")
    for (extra, status) in [(0, 201), (1, 400)] {
      expect try_saving(admin, "x".repeat(100 + extra), "true").status() == status
      filter = "field = '".pad_end(9_999 + extra, 'x') + "'"
      expect try_saving(admin, "long {extra}", filter).status() == status
    }
  })
}

test "a saved search is its owner's alone, and goes when they do" {
  with_server(() => {
    upload_sample()
    (admin, otto) = (session_of("admin"), hire("otto", "operator"))
    id = try_saving(otto, "mine", "value > 0").int_at("id")
    expect admin.get("/searches").int_at("items.size") == 0
    expect admin.get("/readings?saved={id}").status() == 404
    expect admin.get("/readings.csv?saved={id}").status() == 404
    expect admin.get("/schemas/1/readings.csv?saved={id}").status() == 404
    expect admin.delete("/searches/{id}").status() == 404
    expect try_saving(admin, "mine", "value < 0").status() == 201

    expect admin.delete("/people/{admin.get("/people").text_at("items.1.id")}").status() == 204
    expect test_db.rows("select filter from saved_search") == [["value < 0"]]
  })
}

test "of two searches that are saved at once, only one gets the last place" {
  set_time_limit(5m)
  with_server(() => {
    admin = session_of("admin")
    for n in 1..max_searches_each { expect try_saving(admin, "{n}", "true").status() == 201 }
    expect tasks.map_index(2, i => try_saving(admin, "last {i}", "true").status()).sorted()
      == [201, 409]
  })
}

// two_worlds can't make up a password, so this shows it how to call that route.
fn after_password_change(person: TestClient) -> TestClient {
  same = scenes.password_of(person.name)
  reply =
    person.post("/password", json.object().put("password", same).put("new_password", same).finish())
  as_user(person.name).with_login(reply)
}

fn owner_and_outsiders() -> (TestClient, TestClient, TestClient) {
  (otto, olga) = (hire("otto", "operator"), hire("olga", "operator"))
  (otto, after_password_change(olga), after_password_change(session_of("admin")))
}

test "nobody else can tell what a person's saved search is called or what it looks for" {
  set_time_limit(5m)
  two_worlds.run(with_server, worlds => {
    upload_sample()
    (otto, olga, admin) = owner_and_outsiders()
    saved = worlds.secretly_either(
      owner: otto,
      outsiders: [olga, admin, anonymous()],
      () => try_saving(otto, "cold", "value < 0"),
      () => try_saving(otto, "hot", "value > 0"),
    )
    _ = try_saving(olga, "cold", "value < 0")
    worlds.also_get([
      "/readings?saved={saved.int_at("id")}",
      "/readings.csv?saved={saved.int_at("id")}",
      "/schemas/1/readings.csv?saved={saved.int_at("id")}",
    ])
  })
}

test "nobody else can tell that a search was saved, except by the next one's id" {
  set_time_limit(5m)
  two_worlds.run(
    with_server,
    worlds => {
      upload_sample()
      (otto, olga, admin) = owner_and_outsiders()
      saved = worlds.secretly(
        owner: otto,
        outsiders: [olga, admin, anonymous()],
        () => try_saving(otto, "cold", "value < 0"),
      )
      worlds.also_get([
        "/readings?saved={saved.int_at("id")}",
        "/readings.csv?saved={saved.int_at("id")}",
        "/schemas/1/readings.csv?saved={saved.int_at("id")}",
      ])
    },
    except: ["POST /searches"],
  )
}

test "a filter with a number like 47.0000001 isn't taken for one with a time" {
  with_server(() => {
    admin = session_of("admin")
    expect scenes.try_registering(admin, 4, [signed("lat", 32, "1e-7")]).status() == 201
    records: List<Record> = [:marker(4), frame(t0, [0; 4]), frame(t0 + 1, [0x1C, 0x03, 0xA1, 0x85])]
    expect scenes.send(scenes.add_sensor(admin, "north"), records).status() == 200

    accepted: List<(Text, List<Text>)> = [
      ("47.0000001 < value", ["47.0000005"]),
      ("47.0000005 = value", ["47.0000005"]),
      ("-0.0000001 < value and value < 0.0000001", ["0.0000000"]),
      (`field = "a:07.0000001"`, []),
    ]
    for (filter, values) in accepted {
      id = try_saving(admin, filter, filter).int_at("id")
      for query in ["filter={filter.percent_encode()}", "saved={id}"] {
        expect values_on_every_route(admin, 4, query) == values
      }
    }

    too_fine = "time < 2027-01-15T08:00:00.0000001Z"
    for filter in ["{too_fine}", "47.0000001 < value and {too_fine}"] {
      expect try_saving(admin, filter, filter).status() == 400
      for path in ["/readings", "/readings.csv", "/schemas/4/readings.csv"] {
        expect admin.get("{path}?filter={filter.percent_encode()}").status() == 400
      }
    }
  })
}

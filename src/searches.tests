import keys
import tasks
import server/scenarios { Reply, TestClient, anonymous, as_user }
import server/test_db
import server/two_worlds
import ./scenes { hire, session_of, try_saving, upload_sample, values_found, with_server }

with scenarios, Keys, keys.KeyChecks = scenes.test_keys()

test "a saved search can be listed, narrowed, downloaded and deleted" {
  with_server(() => {
    upload_sample()
    otto = hire("otto", "operator")
    id = try_saving(otto, "cold", `field = "heat" and value < 1`).int_at("id")
    expect otto.get("/searches").text_at("items.0.filter") == `field = "heat" and value < 1`
    expect values_found(otto, "saved={id}") == ["0.5", "-1.5"]
    expect values_found(otto, "saved={id}&sensor=north") == ["-1.5"]
    expect otto.get("/readings.csv?saved={id}").body.lines().size == 3

    expect try_saving(otto, "cold", "true").status() == 409
    expect otto.delete("/searches/{id}").status() == 204
    expect otto.get("/readings?saved={id}").status() == 404
  })
}

test "a search that couldn't be run isn't saved" {
  with_server(() => {
    admin = session_of("admin")
    for bad in ["", "value >", "colour = 1", `time = "noon"`] {
      expect try_saving(admin, "bad", bad).status() == 400
    }

    expect admin.get("/searches").int_at("items.size") == 0
  })
}

test "a saved search's name can have 100 characters and its filter 10,000, and no more" {
  with_server(() => {
    admin = session_of("admin")
    for (extra, status) in [(0, 201), (1, 400)] {
      expect try_saving(admin, "x".repeat(100 + extra), "true").status() == status
      filter = "field = '".pad_end(9_999 + extra, 'x') + "'"
      expect try_saving(admin, "long {extra}", filter).status() == status
    }
  })
}

test "a saved search is its owner's alone, and goes when they do" {
  with_server(() => {
    upload_sample()
    (admin, otto) = (session_of("admin"), hire("otto", "operator"))
    id = try_saving(otto, "mine", "value > 0").int_at("id")
    expect admin.get("/searches").int_at("items.size") == 0
    expect admin.get("/readings?saved={id}").status() == 404
    expect admin.get("/readings.csv?saved={id}").status() == 404
    expect admin.get("/schemas/1/readings.csv?saved={id}").status() == 404
    expect admin.delete("/searches/{id}").status() == 404
    expect try_saving(admin, "mine", "value < 0").status() == 201

    expect admin.delete("/people/{admin.get("/people").text_at("items.1.id")}").status() == 204
    expect test_db.rows("select filter from saved_search") == [["value < 0"]]
  })
}

test "of two searches that are saved at once, only one gets the last place" {
  set_time_limit(5m)
  with_server(() => {
    admin = session_of("admin")
    for n in 1..max_searches_each { expect try_saving(admin, "{n}", "true").status() == 201 }
    expect tasks.map_index(2, i => try_saving(admin, "last {i}", "true").status()).sorted()
      == [201, 409]
  })
}

// two_worlds can't make up a password, so this shows it how to call that route.
fn after_password_change(person: TestClient) -> TestClient {
  same = scenes.password_of(person.name)
  reply =
    person.post("/password", json.object().put("password", same).put("new_password", same).finish())
  as_user(person.name).with_login(reply)
}

fn owner_and_outsiders() -> (TestClient, TestClient, TestClient) {
  (otto, olga) = (hire("otto", "operator"), hire("olga", "operator"))
  (otto, after_password_change(olga), after_password_change(session_of("admin")))
}

test "nobody else can tell what a person's saved search is called or what it looks for" {
  set_time_limit(5m)
  two_worlds.run(with_server, worlds => {
    upload_sample()
    (otto, olga, admin) = owner_and_outsiders()
    saved = worlds.secretly_either(
      owner: otto,
      outsiders: [olga, admin, anonymous()],
      () => try_saving(otto, "cold", "value < 0"),
      () => try_saving(otto, "hot", "value > 0"),
    )
    _ = try_saving(olga, "cold", "value < 0")
    worlds.also_get([
      "/readings?saved={saved.int_at("id")}",
      "/readings.csv?saved={saved.int_at("id")}",
      "/schemas/1/readings.csv?saved={saved.int_at("id")}",
    ])
  })
}

test "nobody else can tell that a search was saved, except by the next one's id" {
  set_time_limit(5m)
  two_worlds.run(
    with_server,
    worlds => {
      upload_sample()
      (otto, olga, admin) = owner_and_outsiders()
      saved = worlds.secretly(
        owner: otto,
        outsiders: [olga, admin, anonymous()],
        () => try_saving(otto, "cold", "value < 0"),
      )
      worlds.also_get([
        "/readings?saved={saved.int_at("id")}",
        "/readings.csv?saved={saved.int_at("id")}",
        "/schemas/1/readings.csv?saved={saved.int_at("id")}",
      ])
    },
    except: ["POST /searches"],
  )
}

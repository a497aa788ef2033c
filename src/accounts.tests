import keys
import server/scenarios
import ./scenes { hire, session_of, password_of, try_adding, try_login, with_server }

with scenarios, Keys, keys.KeyChecks = scenes.test_keys()

test "the first admin logs in, but only with their password" {
  with_server(() => {
    expect try_login("admin", "a wrong guess").status() == 401
    reply = try_login("admin", password_of("admin"))
    expect reply.text_at("role") == "admin" and not reply.text_at("token").is_empty()
  })
}

test "only an admin adds and removes people" {
  with_server(() => {
    (admin, eve) = (session_of("admin"), hire("eve", "engineer"))
    expect try_adding(eve, "otto", "operator").status() == 403
    expect try_adding(admin, "otto", "admin").status() == 400
    expect try_adding(admin, "eve", "operator").status() == 409

    people = admin.get("/people")
    expect people.int_at("items.size") == 2 and people.text_at("items.1.role") == "engineer"
    expect eve.delete("/people/{people.text_at("items.0.id")}").status() == 403
    expect admin.delete("/people/{people.text_at("items.1.id")}").status() == 204
    expect eve.get("/people").status() == 401
  })
}

test "a session ends at a logout or a new password" {
  with_server(() => {
    (first, second) = (hire("otto", "operator"), session_of("otto"))
    expect first.post("/logout", "").status() == 204
    expect first.post("/logout", "").status() == 401

    change =
      json.object().put("password", password_of("otto")).put("new_password", "known to otto alone")
    expect second.post("/password", change.finish()).status() == 200
    expect second.post("/logout", "").status() == 401
    expect try_login("otto", password_of("otto")).status() == 401
    expect try_login("otto", "known to otto alone").status() == 200
  })
}

import keys
import tasks
import server/scenarios
import ./fixtures { signed, unsigned }
import ./scenes { hire, session_of, try_registering, with_server }

with scenarios, Keys, keys.KeyChecks = scenes.test_keys()

test "an engineer registers a version, and an operator can only read it" {
  with_server(() => {
    (eve, otto) = (hire("eve", "engineer"), hire("otto", "operator"))
    body = `{"version":7,"fields":[{"name":"heat","width":12,"signed":true,"scale":0.0625}]}`
    expect otto.post("/schemas", body).status() == 403
    expect otto.get("/schemas/7").status() == 404
    expect eve.post("/schemas", body).status() == 201
    expect otto.get("/schemas/7").body == body.replace("0.0625", `"0.0625"`)
    expect otto.get("/schemas").int_at("items.0.version") == 7
  })
}

test "a version is registered once, even if two engineers race for it" {
  with_server(() => {
    engineers = [session_of("admin"), hire("eve", "engineer")]
    fields = [signed("first", 4), unsigned("second", 4)]
    statuses = tasks.map_index(2, i => try_registering(engineers[i], 1, [fields[i]]).status())
    expect statuses.sorted() == [201, 409]

    winner = statuses.find(201) else panic("one was registered")
    expect try_registering(engineers[0], 1, [signed("third", 4)]).status() == 409
    expect engineers[0].get("/schemas/1").text_at("fields.0.name") == fields[winner].name
  })
}

test "a version that couldn't be decoded is refused" {
  with_server(() => {
    admin = session_of("admin")
    field = `{"name":"a","width":8,"signed":false,"scale":"0.5"}`
    for fields in [
      "",
      "{field},{field}",
      field.replace("8", "0"),
      field.replace("8", "65"),
      field.replace("0.5", "0"),
      field.replace("0.5", "-1"),
      field.replace(`"a"`, `""`),
      field.replace(`"a"`, `"\u0000"`),
      field.replace(`"signed":false,`, ""),
    ] {
      expect admin.post("/schemas", "\{\"version\":1,\"fields\":[{fields}]}").status() == 400
    }

    for version in [-1, 65_536] {
      expect try_registering(admin, version, [signed("a", 1)]).status() == 400
    }

    expect admin.get("/schemas").int_at("items.size") == 0
  })
}

test "a version can have 500 fields with long names" {
  with_server(() => {
    admin = session_of("admin")
    fields =
      List.filled_by(500, at => unsigned("{at}".pad_start(64, 'x'), 18, "0.000003814697265625"))
    expect try_registering(admin, 1, fields).status() == 201
    expect admin.get("/schemas/1").int_at("fields.size") == 500
  })
}

test "a version can't have a 501st field, nor a field's name a 65th character" {
  with_server(() => {
    admin = session_of("admin")
    expect try_registering(admin, 1, List.filled_by(501, n => unsigned("f{n}", 1))).status() == 400

    body = `{"version":2,"fields":[{"name":"#","width":8,"signed":false,"scale":1}]}`
    for (size, status) in [(65, 400), (64, 201)] {
      expect admin.post("/schemas", body.replace("#", "é".repeat(size))).status() == status
    }
  })
}

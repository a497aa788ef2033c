import keys
import server/scenarios
import ./fixtures { frame, unsigned }
import ./scenes { add_sensor, send, session_of, sheet_of, try_registering, with_server }

with scenarios, Keys, keys.KeyChecks = scenes.test_keys()

test "a download marks names that a spreadsheet would turn into dates" {
  with_server(() => {
    admin = session_of("admin")
    expect try_registering(admin, 1, [unsigned("oct1", 4), unsigned("heat1", 4)]).status() == 201
    expect send(add_sensor(admin, "MAR-12"), [:marker(1), frame(0, [0])]).status() == 200
    expect sheet_of(admin.get("/readings.csv"))[1..].map(row => "{row[0]} {row[1]}")
      == ["'MAR-12 'oct1", "'MAR-12 heat1"]
  })
}

const month_spellings = "Jan January Feb February Mar March Apr April May Jun June Jul July Aug "
  + "August Sep Sept September Oct October Nov November Dec December"

// Returns the cells that a download has for fields with these names.
fn cells_for(names: [Text]) -> List<Text> {
  admin = session_of("admin")
  expect try_registering(admin, 1, names.map(name => unsigned(name, 1))).status() == 201
  expect send(add_sensor(admin, "north"), [:marker(1), frame(0, [0; 63])]).status() == 200
  cells = sheet_of(admin.get("/readings.csv"))[1..].map(row => row[1])
  expect cells.map(cell => csv.unescape_formula(cell)) == names
  cells
}

test "a download marks every name that's a month with a day or a year" {
  shape = each("#1", "#-12", "# 2027", "1#", "12-#", "1 #", "1/#/27", "# 5, 2027", "1. #")
  with_server(() => {
    names = month_spellings.words().list().flat_map(month => {
      [month, month.lower_ascii(), month.upper_ascii()].map(word => shape.replace("#", word))
    })

    expect cells_for(names) == names.map(name => "'{name}")
  })
}

test "a download marks formulas and numbers, and leaves ordinary names as they are" {
  with_server(() => {
    marked: List<Text> = ["=1+1", "@a", "-x", "007", "1e5", "3-4", "12:30", "true"]
    ordinary: List<Text> = ["north-1", "pm25", "may", "ma1", "mars1", "decay2", "oct_1", "12", "é1"]
    expect cells_for(marked + ordinary) == marked.map(name => "'{name}") + ordinary
  })
}

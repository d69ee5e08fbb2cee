import ./samples { spaces }

const example: Str = embed "../example/plant.json"

fn problem_in(text: Str) -> Text {
  _ = parse(text) catch e { return e.message }
  "none"
}

// Returns what's wrong with the example after this edit.
fn problem(before: Str, after: Str) -> Text { problem_in(example.replace(before, after)) }

fn plant_with(basins: [Text]) -> Text {
  """
    \{
      "time_zone": "America/Chicago",
      "stale_after_seconds": \{"flow": 60, "level": 60, "temperature": 60, "ph": 60, "residual": 60},
      "basins": [{basins.join(",")}]
    }
    """
}

test "basins may be rectangular or round, and may share sensors" {
  plant = parse(example)
  expect plant.basins.map(basin => basin.tank) == [
    Tank { floor_area: 200, depth: 5, baffling_factor: 0.5, least_flow: 20 },
    Tank { floor_area: 314.159265, depth: 8, baffling_factor: 0.3, least_flow: 20 },
  ]
  expect plant.sensors.keys() == ["FT-1", "LT-1", "TT-1", "PH-1", "CL-1", "LT-2", "CL-2"]
  expect plant.sensors.get("PH-1") == SensorPlan { quantity: :ph, stale_after: 12h }
}

test "a factor that would lengthen the contact time is refused" {
  expect problem("0.5", "1.000001")
    == `"basins[0].baffling_factor": must be more than 0 and at most 1`
  expect problem("0.5", "1") == "none"
}

test "a dimension is refused if it's out of range, would need rounding or is given twice" {
  field = each(`"length_m": 20`, `"width_m": 10`, `"depth_m": 5`, `"diameter_m": 20`)
  (name, _) = field.cut(':')
  expect problem(field, "{name}: {each("0.000001", "1000")}") == "none"
  expect problem(field, "{name}: {each("0", "1000.000001")}")
    .ends_with("must be more than 0 and at most 1000")
  expect problem(field, "{name}: 4.9999999").ends_with("must have at most 6 digits after the point")
  expect problem(field, "{field}, {name}: 900").ends_with("appears twice")
}

const least_flow = `"least_flow_m3h": 20,`

test "a least flow is optional, and is 0 to 1,000,000,000 with up to six places" {
  (field, expected) = each(
    ("", Flow(0)),
    (`"least_flow_m3h": 0,`, 0),
    (`"least_flow_m3h": 0.000001,`, 0.000001),
    (`"least_flow_m3h": "50",`, 50),  // in quotes, as a dimension may be
    (`"least_flow_m3h": 1000000000,`, 1_000_000_000),
  )
  expect parse(example.replace(least_flow, field)).basins[0].tank.least_flow == expected
}

test "any other least flow is refused by name" {
  value = each(
    "-1",
    "-0.000001",
    "1000000000.000001",
    "1e400",
    "49.9999999",
    "1e-7",
    "null",
    `"low"`,
    "true",
    "[50]",
  )
  expect problem(least_flow, "\"least_flow_m3h\": {value},")
    .starts_with(`"basins[0].least_flow_m3h": `)
}

fn requiring(value: Str) -> Text { "\"required_credit\": {value}, \"basins\"" }

test "a required credit is optional, and is above 0 and up to 1000 with up to six places" {
  (value, expected) =
    each(("0.000001", RequiredCredit(0.000001)), ("1.5", 1.5), (`"1.5"`, 1.5), ("1000", 1000))
  expect parse(example.replace(`"basins"`, requiring(value))).required_credit == expected
  expect parse(example).required_credit is none
}

test "any other required credit is refused by name" {
  value = each("0", "-1", "1000.000001", "1e400", "1.0000001", "1e-7", "null", `""`, "true", "[2]")
  expect problem(`"basins"`, requiring(value)).starts_with(`"required_credit": `)
}

test "a dimension that a basin doesn't use may be null" {
  expect problem(`"diameter_m"`, `"length_m": null, "diameter_m"`) == "none"
}

// Three basins share their other four sensors.
test "a plant is refused just if two of its basins name one residual sensor" {
  residuals = [each("A", "B", "C"), each("A", "B", "C"), each("A", "B", "C")]
  var basins = List<Text>()
  for at, residual in residuals {
    basins.push("""
      \{
        "name": "basin {at}", "diameter_m": 20, "depth_m": 8, "baffling_factor": 0.3,
        "sensors": \{"flow": "F", "level": "L", "temperature": "T", "ph": "P", "residual": "{residual}"}
      }
      """)
  }

  message = problem_in(plant_with(basins))
  if [(0, 1), (0, 2), (1, 2)].first_where(((i, j)) => residuals[i] == residuals[j])
      is some((i, j)) {
    expect message.contains("\"{residuals[i]}\"")
    expect message.contains("basin {i}") and message.contains("basin {j}")
  } else {
    expect message == "none"
  }
}

// Gives the contact tank a backup.
fn backed_up_by(value: Str) -> Text { "\"backup_residual\": {value}, \"length_m\"" }

test "a backup is optional, and is one of the plant's residual sensors" {
  plant = parse(example.replace(`"length_m"`, backed_up_by(`"CL-1B"`)))
  expect plant.basins.map(basin => basin.backup_residual) == ["CL-1B", none]
  expect plant.sensors.get("CL-1B") == SensorPlan { quantity: :residual, stale_after: 4h }
}

test "a backup that's blank, null or not text is refused by the field's name" {
  value = each(`""`, `" "`, `"CL-1B "`, "null", "1", "true", `["CL-1B"]`, `{}`)
  expect problem(`"length_m"`, backed_up_by(value)).contains("backup_residual")
}

test "a name that's blank or padded with any kind of space is refused by its field" {
  space = each(spaces + ["\n", "\r"])
  backed_up = example.replace(`"length_m"`, backed_up_by(`"CL-1B"`))
  for (name, field) in [
    ("contact tank", "name"),
    ("FT-1", "sensors.flow"),
    ("LT-1", "sensors.level"),
    ("TT-1", "sensors.temperature"),
    ("PH-1", "sensors.ph"),
    ("CL-1", "sensors.residual"),
    ("CL-1B", "backup_residual"),
  ] {
    for written in [space, "{space}{name}", "{name}{space}"] {
      expect parse(backed_up.replace("\"{name}\"", json.encode(written))) fails BadInput {
        message: "\"basins[0].{field}\": can't be blank or have spaces around it",
      }
    }
  }
}

test "a space inside a name stays" {
  name = "CL{each(spaces)}1"
  plant = parse(example.replace(`"CL-1"`, json.encode(name)))
  expect plant.basins[0].sensor_names.residual == name
}

test "a backup that measures something else, in any basin, is refused by its name" {
  name = each("FT-1", "LT-1", "TT-1", "PH-1", "LT-2")
  expect problem(`"length_m"`, backed_up_by("\"{name}\""))
    .starts_with("sensor \"{name}\" can't measure both ")
}

test "a backup is refused just if another basin has it too, as its backup or its usual sensor" {
  first = each("CL-1", "CL-2", "A", "B")
  second = each("CL-1", "CL-2", "A", "B")
  both = example
    .replace(`"length_m"`, backed_up_by("\"{first}\""))
    .replace(`"diameter_m"`, "\"backup_residual\": \"{second}\", \"diameter_m\"")
  expect problem_in(both)
    == if ["CL-2", second].first_where(name => name == "CL-1" or name == first) is some(name) {
      "sensor \"{name}\" can't measure the residual of both \"contact tank\" and \"clearwell\""
    } else {
      "none"
    }
}

test "other mistakes are described" {
  expect problem("America/Chicago", "Central")
    == `"Central" isn't a time zone, such as America/Chicago`
  expect problem("clearwell", "contact tank") == `basin "contact tank" is listed twice`
  expect problem("CL-2", "LT-1") == `sensor "LT-1" can't measure both level and residual`
  expect problem("width_m", "diameter_m")
    == `basin "contact tank" needs either length_m and width_m, or diameter_m`
  expect problem("width_m", "width_ft")
    == `"basins[0]": line 9: the name at column 23 isn't allowed here. Did you mean width_m?`
  expect problem(`"flow": 14400`, `"flow": 0`).contains("stale_after_seconds.flow")
  expect problem(`, "residual": "CL-2"`, "").contains("basins[1].sensors.residual")
  expect problem(`"CL-2"`, `"CL-2 "`).contains("basins[1].sensors.residual")
  expect problem_in(plant_with([])) == "the plant has no basins"
}

test "of several mistakes, the first basin's is described, and a sensor's two uses come last" {
  two_uses = example.replace("CL-1", "LT-1")
  listed_twice = two_uses.replace("clearwell", "contact tank")
  expect problem_in(listed_twice) == `basin "contact tank" is listed twice`
  expect problem_in(listed_twice.replace("width_m", "diameter_m"))
    == `basin "contact tank" needs either length_m and width_m, or diameter_m`
}

// These tests run the real main on a simulated machine.
import tasks
import server/scenarios { CommandResult, run_command, start_command }
import ../model
import ../ownership { Holding }
import ../random_nights { licensed_night, random_night, refresh_night }
import ../sample_nights { night_of, plain, strip }
import ../samples { box }

const example: Str = embed "../../examples/night.json"

// The amounts in this file were checked by hand. README.md shows the working.
const example_bills: Str = embed "../../examples/bills.json"

fn with_tool(scene: fn()) {
  scenarios.run(main, autostart: false, files: [("night.json", example)], scene)
}

test "the example is priced from a file or from standard input" with scenarios {
  with_tool(() => {
    expect run_command("night.json") == CommandResult { stdout: example_bills }
    expect run_command("", input: example) == CommandResult { stdout: example_bills }
  })
}

test "the example costs nothing once its new holdings are added" with scenarios {
  with_tool(() => {
    printed = json.parse(run_command("--holdings night.json").stdout)
    added = printed.at("new_holdings").items().map(holding => holding.json()).join(",")
    again = run_command("", input: example.replace(`"holdings": [`, `"holdings": [` + added + ","))
    bill = json.parse(again.stdout)
    expect bill.at("bills").item(0).json()
      == `{"order":"A-1","customer":"acme","cells":`
        + `{"ordered":10100,"billed":0,"already_owned":9200,"unfilled":900},`
        + `"patches":0,"charges":[],"total":0.00}`
  })
}

const upgrade_example: Str = embed "../../examples/upgrade.json"

test "the upgrade example has the charges that README.md gives" with scenarios {
  with_tool(() => {
    printed = json.parse(run_command("--holdings", input: upgrade_example).stdout)
    expect printed.at("bills").item(0).at("charges").json()
      == `[{"scene":"january","cells":2,"imagery":40.00,"top_up":0.00,"amount":40.00},`
        + `{"scene":"january","upgraded_from":"internal",`
        + `"cells":3,"imagery":30.00,"top_up":0.00,"amount":30.00}]`
  })
}

test "refresh is true or false, and any other value refuses the night" with scenarios {
  // The customer holds 3 of the 5 cells, in an image that's older than tonight's scene.
  night = upgrade_example
    .replace(`"scene": "january", "date": "2027-01-04"`, `"scene": "june", "date": "2026-06-01"`)
    .replace(`"license": "publish",`, `"license": "internal", FIELD`)
  with_tool(() => {
    for (field, billed) in [("", 2), (`"refresh": false,`, 2), (`"refresh": true,`, 5)] {
      printed = json.parse(run_command("", input: night.replace("FIELD", field)).stdout)
      expect printed.at("bills").item(0).at("cells").at("billed").int() == billed
    }

    for value in [`"yes"`, "1", "0", `"true"`, "null", "[]"] {
      reason = if value == "null" { "is null" } else { "must be true or false" }
      expect run_command("", input: night.replace("FIELD", `"refresh": ` + value + ","))
        == CommandResult { exit_code: 1, stderr: "price-orders: \"orders[0].refresh\": {reason}\n" }
    }
  })
}

// The night as JSON, with holdings that are just as they were printed.
fn with_holdings(night: Night, printed: Str) -> Text {
  json.encode(night).replace(`"holdings":[]`, `"holdings":` + printed)
}

fn expect_first_bill(night: Str, billed: Int, owned: Int, total: Str) {
  printed = json.parse(run_command("", input: night).stdout)
  bill = printed.at("bills").item(0)
  expect bill.at("cells").at("billed").int() == billed
  expect bill.at("cells").at("already_owned").int() == owned
  expect bill.at("total").json() == total
}

test "a new holding gives its cell size, and refuses a night with another" with scenarios {
  first = night_of([], [plain("internal", strip(0, 4))])
  finer = night_of([], [plain("internal", box(0, 0, 40, 10))], cell_size_m: 100)
  with_tool(() => {
    expect_first_bill(json.encode(first), billed: 4, owned: 0, total: "40.00")

    printed = json.parse(run_command("--holdings", input: json.encode(first)).stdout)
    added = printed.at("new_holdings")
    expect_first_bill(with_holdings(first, added.json()), billed: 0, owned: 4, total: "0.00")
    expect run_command("", input: with_holdings(finer, added.json())) == CommandResult {
      exit_code: 1,
      stderr: `price-orders: customer "acme": a holding is in 1000 m cells, `
        + "but tonight's are 100 m\n",
    }

    expect added.item(0).at("cell_size_m").int() == 1000
  })
}

test "a holding with no cell size is taken to be in tonight's cells" with scenarios {
  first = night_of([], [plain("internal", strip(0, 4))])
  finer = night_of([], [plain("internal", box(0, 0, 40, 10))], cell_size_m: 100)
  with_tool(() => {
    printed = json.parse(run_command("--holdings", input: json.encode(first)).stdout)
    field = each("", `,"cell_size_m":null`)
    added = printed.at("new_holdings").json().replace(`,"cell_size_m":1000`, field)
    expect_first_bill(with_holdings(finer, added), billed: 396, owned: 4, total: "39.60")
  })
}

test "a holding's cell size is checked, even with no image and no orders" with scenarios {
  (size, message) = each(
    ("100", `customer "acme": a holding is in 100 m cells, but tonight's are 1000 m`),
    ("0", `"holdings[0].cell_size_m": must be at least 1`),
    ("1000.5", `"holdings[0].cell_size_m": must be a whole number`),
  )

  start = upgrade_example.find_bytes(`"holdings"`) else panic("the example has holdings")
  night = upgrade_example[..start]
    + `"orders": [], "holdings": [{"customer": "acme", "polygons": [], "cell_size_m": SIZE}]}`
  with_tool(() => {
    expect run_command("", input: night.replace("SIZE", "1000")).exit_code == 0
    expect run_command("", input: night.replace("SIZE", size))
      == CommandResult { exit_code: 1, stderr: "price-orders: {message}\n" }
  })
}

data Listed { new_holdings: List<Holding> }
Listed is json.Json

fn amount(cents: Int) -> Text { "{cents / 100}.{(cents % 100).zero_pad(2)}" }

fn object(fields: [(Str, Text)]) -> Text {
  `{` + fields.map(((name, value)) => "\"{name}\":{value}").join(",") + `}`
}

// Writes a bill as the command should, but with no spaces.
fn bill_json(id: Str, customer: Str, outcome: model.Outcome) -> Text {
  charges = outcome.lines.map(line => {
    var fields: List<(Str, Text)> = [
      ("scene", "\"{line.scene}\""),
      ("cells", "{line.cells.size}"),
      ("imagery", amount(line.imagery)),
      ("top_up", amount(line.top_up)),
      ("amount", amount(line.imagery + line.top_up)),
    ]

    if line.upgraded_from is some(license) { fields.insert(1, ("upgraded_from", "\"{license}\"")) }
    object(fields)
  })

  names = ["ordered", "billed", "already_owned", "unfilled"]
  object([
    ("order", "\"{id}\""),
    ("customer", "\"{customer}\""),
    ("cells", object(List.filled_by(4, at => (names[at], "{outcome.counts[at]}")))),
    ("patches", "{outcome.patches}"),
    ("charges", "[" + charges.join(",") + "]"),
    ("total", amount(outcome.total)),
  ])
}

test "the command prints the model's bills, and a holding for each charge" (seed: u64)
    with scenarios {
  night = each(random_night(seed), licensed_night(seed), refresh_night(seed))
  outcomes = model.model(night)
  entries = List.filled_by(
    outcomes.size,
    at => bill_json(night.orders[at].id, night.orders[at].customer, outcomes[at]),
  )
  expected = "[" + entries.join(",") + "]"
  with_tool(() => {
    indented = run_command("", input: json.encode(night))
    expect indented.stdout.words().list().join("") == `{"bills":` + expected + "}"

    printed = json.parse(run_command("--holdings", input: json.encode(night)).stdout)
    expect printed.at("bills").json() == expected

    var unlisted = json.decode<Listed>(printed.json()).new_holdings
    for at, outcome in outcomes {
      order = night.orders[at]
      for line in outcome.lines {
        holding = unlisted.remove(0)
        scene = night.scenes.first_where(each => each.id == line.scene)
          else panic("it's one of tonight's")
        expect holding.customer == order.customer
        expect holding.cell_size_m == night.prices.cell_size_m
        expect holding.image == samples.image_of(scene, order.license)
        expect samples.small_grid().filter(cell => samples.is_inside_any(holding.polygons, cell))
          == line.cells
      }
    }

    expect unlisted.is_empty()
  })
}

// Changes the example, and expects a message and no bills.
fn expect_refused(before: Str, after: Str, message: Str) {
  expect run_command("", input: example.replace(before, after))
    == CommandResult { exit_code: 1, stderr: "price-orders: {message}\n" }
}

test "a mistake in the night is named, and nothing is billed" with scenarios {
  with_tool(() => {
    expect_refused(
      `"license": "internal"`,
      `"license": "x"`,
      `order "A-1": the license "x" has no price`,
    )
    expect_refused("october", "january", `two scenes have the id "january"`)
    expect_refused(
      "earliest",
      "earliets",
      `"orders[0]": line 29: earliets isn't allowed here. Did you mean earliest?`,
    )
    expect_refused(
      "[60, 0]",
      "[60, 1000000001]",
      `"scenes[0].footprint[1][1]": must be -1000000000 to 1000000000`,
    )
    expect_refused(", [20, 20], [0, 20]", "", `"scenes[0].clouds[0]": needs at least 3 corners`)
    expect_refused("0.5", "0", `"scenes[0].resolution_m": must be more than 0`)
    expect_refused("25.00", "-1", `"prices.patch_minimum": can't be negative`)
    expect_refused(
      `"from_days": 30`,
      `"from_days": 0`,
      `"prices.freshness": must start from 0 and rise`,
    )
    expect_refused(
      `"max_resolution_m": 2`,
      `"latest": "2026-09-30"`,
      `"orders[0]": earliest is after latest`,
    )
    expect_refused(
      `"cell_size_m": 100`,
      `"cell_size_m": 100000000`,
      `order "A-1": its area or its price is too large to work out`,
    )
  })
}

test "a mistake in an image is named, even where there are no orders" with scenarios {
  mismatch = `customer "acme": the held scene "october" has another date or resolution tonight`
  (before, after, message) = each(
    ("internal", "trial", `customer "acme": the held license "trial" has no price`),
    ("2026-10-12", "2026-10-13", mismatch),
    ("1.5", "2", mismatch),
    (`"scene": "october", `, "", `"holdings[0].image.scene": is needed`),
    (`"date": "2026-10-12", `, "", `"holdings[0].image.date": is needed`),
    (`"resolution_m": 1.5, `, "", `"holdings[0].image.resolution_m": is needed`),
    (`, "license": "internal"`, "", `"holdings[0].image.license": is needed`),
  )

  image = `{"scene": "october", "date": "2026-10-12", "resolution_m": 1.5, "license": "internal"}`
  start = example.find_bytes(`"holdings"`) else panic("the example has holdings")
  rest = `"orders": [], "holdings": [{"customer": "acme", "polygons": [], "image": ` + image + "}]}"
  with_tool(() => {
    expect run_command("", input: example[..start] + rest).exit_code == 0
    expect_refused(example[start..], rest.replace(before, after), message)
  })
}

test "the limit on an order's rows has a default, and the night can set it" with scenarios {
  message = `order "A-1": its polygons span more rows than max_order_rows`
  with_tool(() => {
    expect_refused("[10, 160]", "[10, 160000000]", message)
    expect_refused(`"orders"`, `"max_order_rows": 109, "orders"`, message)
    expect run_command("", input: example.replace(`"orders"`, `"max_order_rows": 110, "orders"`))
      == CommandResult { stdout: example_bills }
  })
}

test "a number with too many places is refused, and not rounded" with scenarios {
  (before, after, field, places) = each(
    ("25.00", "25.001", "prices.patch_minimum", 2),
    ("1.5}", "1.50001}", "prices.freshness[0].multiplier", 4),
    ("0.5", "0.5001", "scenes[0].resolution_m", 3),
    (": 50,", ": 50.0000001,", "prices.area_tiers[1].from_km2", 6),
  )

  with_tool(
    () => expect_refused(
      before,
      after,
      "\"{field}\": must have at most {places} digits after the point",
    )
  )
}

test "a license can't have two prices, and holdings can't be forgotten" with scenarios {
  with_tool(() => {
    expect_refused(`"publish"`, `"internal"`, `"prices.licenses.*, line 8": appears twice`)

    start = example.find_bytes(`"holdings"`) else panic("the example has holdings")
    end = example.find_bytes(`"orders"`) else panic("the example has orders")
    expect_refused(example[start..end], "", `"holdings": is needed`)
  })
}

test "a scene with no cloud mask isn't taken to be clear" with scenarios {
  with_tool(() => expect_refused(",\n      \"clouds\": []", "", `"scenes[1].clouds": is needed`))
}

test "a missing file, and help" with scenarios {
  with_tool(() => {
    expect run_command("x")
      == CommandResult { exit_code: 2, stderr: "price-orders: \"x\": no such file or folder\n" }
    expect run_command("--help").stdout.contains("usage")
  })
}

// Changes one byte of a valid input, or truncates the input there.
test "damaged input is priced or refused, with no panic or hang" (position: u16, new_byte: u8?) {
  var input = copy example.bytes
  index = Int(position) % input.size
  if new_byte is some(byte) { input[index] = byte } else { input.truncate(index) }
  night = json.decode_strict<Night>(input) catch _ { return }
  _ = tasks.isolated(
    limits: tasks.Limits { cpu: :total(5s), memory: 1 << 28 },
    () => report.text(night.price()).size catch _ { 0 },
  )
}

test "a reader that goes away ends the tool with 141" with scenarios {
  with_tool(() => {
    process = start_command("night.json")
    process.close_output()
    expect process.wait_for_exit(1m) == 141
  })
}

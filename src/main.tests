// These tests run the real main on a simulated machine.
import tasks
import server/scenarios { CommandResult, run_command, start_command }

const example: Str = embed "../examples/night.json"

// The amounts in this file were checked by hand. README.md shows the working.
const example_bills: Str = embed "../examples/bills.json"

fn with_tool(scene: fn()) {
  scenarios.run(main, autostart: false, files: [("night.json", example)], scene)
}

test "the example is priced from a file or from standard input" with scenarios {
  with_tool(() => {
    expect run_command("night.json") == CommandResult { stdout: example_bills }
    expect run_command("", input: example) == CommandResult { stdout: example_bills }
  })
}

test "the example costs nothing once its new holdings are added" with scenarios {
  with_tool(() => {
    printed = json.parse(run_command("--holdings night.json").stdout)
    added = printed.at("new_holdings").item(0).json()
    again = run_command("", input: example.replace(`"holdings": [`, `"holdings": [` + added + ","))
    bill = json.parse(again.stdout)
    expect bill.at("bills").item(0).json()
      == `{"order":"A-1","customer":"acme","cells":`
        + `{"ordered":10100,"billed":0,"already_owned":9200,"unfilled":900},`
        + `"patches":0,"charges":[],"total":0.00}`
  })
}

// Changes the example, and expects a message and no bills.
fn expect_refused(before: Str, after: Str, message: Str) {
  expect run_command("", input: example.replace(before, after))
    == CommandResult { exit_code: 1, stderr: "price-orders: {message}\n" }
}

test "a mistake in the night is named, and nothing is billed" with scenarios {
  with_tool(() => {
    expect_refused(
      `"license": "internal"`,
      `"license": "x"`,
      `order "A-1": the license "x" has no price`,
    )
    expect_refused("october", "january", `two scenes have the id "january"`)
    expect_refused(
      "earliest",
      "earliets",
      `"orders[0]": line 29: earliets isn't allowed here. Did you mean earliest?`,
    )
    expect_refused(
      "[60, 0]",
      "[60, 1000000001]",
      `"scenes[0].footprint[1][1]": must be -1000000000 to 1000000000`,
    )
    expect_refused(", [20, 20], [0, 20]", "", `"scenes[0].clouds[0]": needs at least 3 corners`)
    expect_refused("0.5", "0", `"scenes[0].resolution_m": must be more than 0`)
    expect_refused("25.00", "-1", `"prices.patch_minimum": can't be negative`)
    expect_refused(
      `"from_days": 30`,
      `"from_days": 0`,
      `"prices.freshness": must start from 0 and rise`,
    )
    expect_refused(
      `"max_resolution_m": 2`,
      `"latest": "2026-09-30"`,
      `"orders[0]": earliest is after latest`,
    )
    expect_refused(
      `"cell_size_m": 100`,
      `"cell_size_m": 100000000`,
      `order "A-1": its area or its price is too large to work out`,
    )
  })
}

test "a scene with no cloud mask isn't taken to be clear" with scenarios {
  with_tool(() => expect_refused(",\n      \"clouds\": []", "", `"scenes[1].clouds": is needed`))
}

test "a missing file, and help" with scenarios {
  with_tool(() => {
    expect run_command("x")
      == CommandResult { exit_code: 2, stderr: "price-orders: \"x\": no such file or folder\n" }
    expect run_command("--help").stdout.contains("usage")
  })
}

// Changes one byte of a valid input, or truncates the input there.
test "damaged input is priced or refused, with no panic or hang" (position: u16, new_byte: u8?) {
  var input = copy example.bytes
  index = Int(position) % input.size
  if new_byte is some(byte) { input[index] = byte } else { input.truncate(index) }
  night = json.decode_strict<Night>(input) catch _ { return }
  _ = tasks.isolated(
    limits: tasks.Limits { cpu: :total(5s), memory: 1 << 28 },
    () => report.text(night.price()).size catch _ { 0 },
  )
}

test "a reader that goes away ends the tool with 141" with scenarios {
  with_tool(() => {
    process = start_command("night.json")
    process.close_output()
    expect process.wait_for_exit(1m) == 141
  })
}

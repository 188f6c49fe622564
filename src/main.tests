// These tests run the real main on a simulated machine.

import server/scenarios { CommandResult, run_command, write_file }

const example: Str = embed "../examples/building.json"

fn with_example(scene: fn()) {
  scenarios.run(main, autostart: false, files: [("building.json", example)], scene)
}

fn settled_example() -> Settlement { settle(Building.from_json(example)) }

test "summary prints the library's summary" with scenarios {
  with_example(() => {
    expect run_command("summary building.json")
      == CommandResult { stdout: heating.summary_text(settled_example()) }
  })
}

test "statements prints a page for each apartment" with scenarios {
  with_example(() => {
    lines = run_command("statements building.json").stdout.lines()
    expect lines.filter_map(line => line.strip_prefix("Heating statement for "))
      == ["st. tv.", "st. th.", "1. tv.", "1. th."]
  })
}

test "one household's statement can be printed alone" with scenarios {
  with_example(() => {
    write_file("building.json", example.replace("st. th.", "Kælder"))
    settlement = settle(Building.from_json(example.replace("st. th.", "Kælder")))
    expect run_command("statements building.json --apartment KÆLDER")
      == CommandResult { stdout: heating.statement_text(settlement, settlement.statements[1]) }
  })
}

test "json prints the whole settlement, with its estimate marked" with scenarios {
  with_example(() => {
    output = run_command("json building.json").stdout
    expect json.decode_strict<Settlement>(output) == settled_example()
    expect output.count(`"source": "estimated"`) == 1
  })
}

test "a mistake in the building exits with 1, and prints no statement" with scenarios {
  with_example(() => {
    write_file("twice.json", example.replace("1012", "1011"))
    expect run_command("statements twice.json")
      == CommandResult { exit_code: 1, stderr: "heating: device \"1011\" is listed twice\n" }

    write_file("negative.json", example.replace("51234.57", "-1"))
    expect run_command("summary negative.json")
      == CommandResult { exit_code: 1, stderr: "heating: \"bill\": must be at least 0\n" }
  })
}

test "another word in place of a meter is a mistake in the building" with scenarios {
  with_example(() => {
    write_file("broken.json", example.replace(`{ "start": 212.4, "end": 243.15 }`, `"broken"`))
    expect run_command("summary broken.json") == CommandResult {
      exit_code: 1,
      stderr: `heating: "apartments[0].hot_water_meters[0]": must be "failed", or have a start and an end`
        + "\n",
    }
  })
}

test "a mistake on the command line exits with 2" with scenarios {
  with_example(() => {
    expect run_command("summary missing.json") == CommandResult {
      exit_code: 2,
      stderr: "heating: \"missing.json\": no such file or folder\n",
    }

    expect run_command("statements building.json --apartment attic")
      == CommandResult { exit_code: 2, stderr: "heating: there is no apartment attic\n" }
    expect run_command("summary").exit_code == 2
  })
}

test "a damaged file is refused or still settled in full" (position: u16, new_byte: u8) {
  var source = copy example.bytes
  source[Int(position) % source.size] = new_byte
  settlement = settle(Building.from_json(source)) catch _ { return }
  expect settlement.statements.sum(statement => statement.total.units) == settlement.bill.units
  expect statements_text(settlement, Selection { apartment: none }).count("Your share") == 4
}

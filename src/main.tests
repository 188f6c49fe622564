// These tests run the real main on a simulated machine.

import server/scenarios { CommandResult, run_command, write_file }
import ./helpers/outcomes { household_page }
import ./helpers/sources { example, example_with_moves }

fn with_example_files(scene: fn()) {
  scenarios.run(
    main,
    autostart: false,
    files: [("building.json", example), ("moves.json", example_with_moves)],
    scene,
  )
}

fn settled_example() -> Settlement { settle(Building.from_json(example)) }

test "summary prints the library's summary" with scenarios {
  with_example_files(() => {
    expect run_command("summary building.json")
      == CommandResult { stdout: heating.summary_text(settled_example()) }
  })
}

test "statements prints a page for each apartment" with scenarios {
  with_example_files(() => {
    lines = run_command("statements building.json").stdout.lines()
    expect lines.filter_map(line => line.strip_prefix("Heating statement for "))
      == ["st. tv.", "st. th.", "1. tv.", "1. th."]
  })
}

test "one apartment's statement can be printed alone" with scenarios {
  with_example_files(() => {
    write_file("building.json", example.replace("st. th.", "Kælder"))
    settlement = settle(Building.from_json(example.replace("st. th.", "Kælder")))
    expect run_command("statements building.json --apartment KÆLDER")
      == CommandResult { stdout: heating.statement_text(settlement, settlement.statements[1]) }
  })
}

test "json prints the whole settlement, with its estimate marked" with scenarios {
  with_example_files(() => {
    output = run_command("json building.json").stdout
    expect json.decode_strict<Settlement>(output) == settled_example()
    expect output.count(`"source": "estimated"`) == 1
    expect output == json.pretty(json.encode(settled_example())) + "\n"
  })
}

test "a mistake in the building exits with 1, and prints no statement" with scenarios {
  with_example_files(() => {
    write_file("twice.json", example.replace("1012", "1011"))
    expect run_command("statements twice.json")
      == CommandResult { exit_code: 1, stderr: "heating: device \"1011\" is listed twice\n" }

    write_file("negative.json", example.replace("51234.57", "-1"))
    expect run_command("summary negative.json")
      == CommandResult { exit_code: 1, stderr: "heating: \"bill\": must be at least 0\n" }
  })
}

test "any word but `failed` in place of a meter is a mistake in the building" with scenarios {
  with_example_files(() => {
    write_file("broken.json", example.replace(`{ "start": 212.4, "end": 243.15 }`, `"broken"`))
    expect run_command("summary broken.json") == CommandResult {
      exit_code: 1,
      stderr: `heating: "apartments[0].hot_water_meters[0]": must be "failed", or have a start and an end`
        + "\n",
    }
  })
}

test "a missing reading or a wrong no_access exits with 1, and names the field" with scenarios {
  with_example_files(() => {
    shut = example.replace(`"name": "st. tv.",`, `"name": "st. tv.", "no_access": true,`)
    write_file("unread.json", shut.replace(`, "reading": { "count": 2480 }`, ""))
    expect run_command("summary unread.json") == CommandResult {
      exit_code: 1,
      stderr: `heating: "apartments[2].rooms[2].radiators[0].reading": is needed` + "\n",
    }

    write_file("yes.json", shut.replace("true", `"yes"`))
    expect run_command("summary yes.json") == CommandResult {
      exit_code: 1,
      stderr: `heating: "apartments[0].no_access": must be true or false` + "\n",
    }
  })
}

test "missing payments exit with 1, and are named by their place" with scenarios {
  with_example_files(() => {
    write_file("unpaid.json", example.replace(`"advance_payments": 10800,`, ""))
    expect run_command("summary unpaid.json") == CommandResult {
      exit_code: 1,
      stderr: `heating: "apartments[1].advance_payments": is needed` + "\n",
    }
  })
}

test "a device that's listed twice exits with 1, however it's spelled" with scenarios {
  with_example_files(() => {
    write_file("twice.json", example.replace("1011", "A1").replace("1021", " a1"))
    expect run_command("summary twice.json")
      == CommandResult { exit_code: 1, stderr: "heating: device \" a1\" is listed twice\n" }
  })
}

test "a mistake on the command line exits with 2" with scenarios {
  with_example_files(() => {
    expect run_command("summary missing.json") == CommandResult {
      exit_code: 2,
      stderr: "heating: \"missing.json\": no such file or folder\n",
    }

    expect run_command("statements building.json --apartment attic")
      == CommandResult { exit_code: 2, stderr: "heating: there is no apartment attic\n" }
    expect run_command("summary").exit_code == 2
  })
}

test "a damaged file is refused or still settled in full" (position: u16, new_byte: u8) {
  var source = copy example.bytes
  source[Int(position) % source.size] = new_byte
  settlement = settle(Building.from_json(source)) catch _ { return }
  expect settlement.statements.sum(statement => statement.total.units) == settlement.bill.units
  expect statements_text(settlement, Selection { apartment: none, household: none })
      .count("Your share")
    == 4
}

test "statements prints a page for each household, in place of its apartment's" with scenarios {
  with_example_files(() => {
    lines = run_command("statements moves.json").stdout.lines()
    expect lines.filter_map(line => line.strip_prefix("Heating statement for ")) == [
      "st. tv. (Jensen)", "st. tv. (Holm)", "st. th. (Berg)", "st. th. (Lund)", "1. tv.", "1. th.",
    ]
  })
}

test "--apartment prints all of its pages, and --household picks one" with scenarios {
  with_example_files(() => {
    write_file("moves.json", example_with_moves.replace("st. th.", "B"))
    settlement = settle(Building.from_json(example_with_moves))
    pages = ["Berg", "Lund"].map(
      name => household_page(settlement, "st. th.", name).replace("st. th.", "B")
    )
    expect run_command("statements moves.json --apartment B")
      == CommandResult { stdout: pages[0] + "\n" + "=".repeat(80) + "\n\n" + pages[1] }
    expect run_command("statements moves.json --apartment B --household lund")
      == CommandResult { stdout: pages[1] }
  })
}

test "an unknown household, or --household alone, exits with 2" with scenarios {
  with_example_files(() => {
    write_file("moves.json", example_with_moves.replace("st. th.", "B").replace("1. tv.", "C"))
    for apartment in ["B", "C"] {
      expect run_command("statements moves.json --apartment {apartment} --household Jensen")
        == CommandResult {
          exit_code: 2,
          stderr: "heating: that apartment has no household Jensen\n",
        }
    }

    expect run_command("statements moves.json --household Jensen") == CommandResult {
      exit_code: 2,
      stderr: "heating: --household needs --apartment (see --help)\n",
    }
  })
}

test "a mistake in a move exits with 1, and names the field" with scenarios {
  with_example_files(() => {
    write_file("moves.json", example_with_moves.replace("2026-10-16", "2027-10-16"))
    expect run_command("summary moves.json") == CommandResult {
      exit_code: 1,
      stderr: `heating: in apartment "st. th.", moved_in for "Lund" is after last_day` + "\n",
    }
  })
}

test "a damaged file with moves is refused or still settled in full" (position: u16, new_byte: u8) {
  var source = copy example_with_moves.bytes
  source[Int(position) % source.size] = new_byte
  settlement = settle(Building.from_json(source)) catch _ { return }
  for statement in settlement.statements[..2] {
    expect statement.households.sum(household => household.total.units) == statement.total.units
  }

  expect statements_text(settlement, Selection { apartment: none, household: none })
      .count("Your share")
    == 6
}

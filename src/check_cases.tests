// The owner's own cases of what the summary asks to have checked.

import ./building { Building }
import ./report { summary_text }
import ./settlement { settle }

const example: Str = embed "../examples/building.json"
const moves: Str = embed "../examples/moves.json"

// Returns the summary's lines from its first check on.
fn checks(building: Building) -> List<Text> {
  summary = summary_text(settle(building))
  rest = summary.cut_text("\nCheck ").1 else return []
  "Check {rest}".lines().map(line => copy line)
}

test "an apartment whose counts are 0, or that has no rooms, pays no heating and is checked" {
  var building = Building.from_json(example)
  edit cold = building.apartments[2]
  if each(true, false) { cold.rooms = [] }
  for edit room in cold.rooms {
    for edit radiator in room.radiators { radiator.reading = :count(0) }
  }

  expect settle(building).statements[2].shares.heating == 0
  expect checks(building) == ["Check 1. tv.: no heat was measured."]
}

test "a household whose meter stuck as it moved in pays for no hot water, and is checked" {
  building = Building.from_json(moves.replace(`"end": 243.15`, `"end": 224.9`))
  expect settle(building).statements[0].households[1].shares.hot_water == 0
  expect checks(building) == ["Check st. tv. (Holm): no hot water was measured."]
}

test "a name can't add a line to either of those checks" {
  stuck = moves.replace(`"end": 243.15`, `"end": 224.9`)
  var building = Building.from_json(stuck.replace("Holm", `A\nB`).replace("1. tv.", `C\nD`))
  building.apartments[2].rooms = []
  expect checks(building) == [
    "Check st. tv. (A\u{fffd}B): no hot water was measured.",
    "Check C\u{fffd}D: no heat was measured.",
  ]
}

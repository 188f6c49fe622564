#!/bin/sh
# Adds the library to another project, as a user would, and settles the example with moves there.
# That project's own JSON has to refuse 14.400 too, and it can keep a settlement in its own bytes.
set -eu

library=$(cd "$(dirname "$0")/.." && pwd)
mkdir src
head -n 1 "$library/package.stet" > package.stet
cp "$library/examples/moves.json" src/
cat > src/main.stet <<'END'
import bytes { Bytes }
import example/heating { Building, Settlement }
import json { Json }

const source: Str = embed "moves.json"

data Estate is Json { buildings: List<Building> }
data Archive is Bytes { settlement: Settlement }

fn read_estate(building: Str) -> Estate? { json.try_decode<Estate>("\{\"buildings\": [{building}]}") }

fn main() {
  if read_estate(source) is none { panic("the example was refused") }
  if read_estate(source.replace("14400", "14.400")) is not none { panic("14.400 was read") }

  settlement = heating.settle(Building.from_json(source))
  archive = Archive { settlement }
  if bytes.try_decode<Archive>(bytes.encode(archive)) != archive { panic("it didn't read back") }

  statement = settlement.statement_for("1. th.") else panic("the example has that apartment")
  moved = settlement.statement_for("st. th.") else panic("the example has that apartment")
  household = moved.household_named("Lund") else panic("the example has that household")
  Console.print(
    heating.summary_text(settlement)
      + heating.statement_text(settlement, statement)
      + heating.household_text(settlement, moved, household)
  )
}
END

stet add "$library" example/heating
stet run > printed.txt

{
  "$PROGRAM" summary src/moves.json
  "$PROGRAM" statements src/moves.json --apartment "1. th."
  "$PROGRAM" statements src/moves.json --apartment "st. th." --household Lund
  echo
} | diff - printed.txt

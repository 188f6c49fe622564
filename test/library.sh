#!/bin/sh
# Adds the library to another project, as a user would, and settles the example building there.
set -eu

library=$(cd "$(dirname "$0")/.." && pwd)
mkdir src
head -n 1 "$library/package.stet" > package.stet
cp "$library/examples/building.json" src/
cat > src/main.stet <<'END'
import example/heating { Building }

const source: [u8] = embed "building.json"

fn main() {
  settlement = heating.settle(Building.from_json(source))
  statement = settlement.statement_for("st. th.") else panic("the example has that apartment")
  Console.print(heating.summary_text(settlement) + heating.statement_text(settlement, statement))
}
END

stet add "$library" example/heating
stet run > printed.txt

{
  "$PROGRAM" summary src/building.json
  "$PROGRAM" statements src/building.json --apartment "st. th."
  echo
} | diff - printed.txt

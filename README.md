# Apartment Heating Statement

A library that builds each apartment's share of a building's heat bill from floor area, hot water
and radiator readings, and a small command that drives it.

## Running it

    stet build -o tmp/heating
    tmp/heating summary examples/building.json
    tmp/heating statements examples/building.json
    tmp/heating statements examples/building.json --apartment "st. th."
    tmp/heating json examples/building.json

`summary` is the association's overview, `statements` are the households' pages, and `json` is the
whole settlement. The exit code is 1 for a mistake in the building, and 2 for a wrong command line
or a file that can't be read.

From a Stet module in src/:

```stet
import ./building { Building }
import ./report
import ./settlement { settle }

// Returns the page for one household, or none if there's no such apartment.
pub fn page_for(source: [u8], apartment: Str) -> Text? {
  settlement = settle(Building.from_json(source))
  report.statement_text(settlement, try settlement.statement_for(apartment))
}
```

A `Building` is plain data, so it can also be written in code. `settle` fails with a `Problem`, whose
`message()` says what to mend.

## The building

[examples/building.json](examples/building.json) is one to start from. Amounts are in kroner.

| In | Field | Meaning |
|-|-|-|
| the building | `name`, `period`, `bill`, `rules`, `apartments` | The name and period are printed as given |
| `rules` | `fixed_percent`, `hot_water_percent` | Those parts of the bill. Heating is the rest |
| | `discount_percent_per_wall` | 5 if left out |
| | `max_estimated_percent` | 25 if left out |
| an apartment | `name`, `floor_area`, `advance_payments`, `rooms` | The area is in m², and the payments are one total |
| | `hot_water_meters` | Each has a `start` and an `end`, in m³. List a replaced meter as two |
| a room | `name`, `outside_walls`, `radiators` | |
| | `kind` | `living_room`, `bedroom`, `kitchen`, `bathroom`, `hall` or `other` |
| a radiator | `device`, `watts` | The device's number, and the radiator's rated output |
| | `reading` | `{ "count": 412 }` for the period, or `"failed"` |

## How the bill is divided

1. The fixed part is divided by floor area, hot water by m³ used, and heating by units.
2. A working device's units are count × watts / 1,000, less the discount for each of its room's
   outside walls, to the nearest thousandth.
3. A failed device gets as many units per watt as the working devices, after their discounts, in
   rooms of the same kind with as many outside walls. If there are none, it's rooms of the same
   kind, and then all rooms. The statement marks the estimate and shows where it came from.
4. If failed devices are on more than `max_estimated_percent` of the building's radiator watts,
   heating is divided by floor area. So is hot water or heating if nobody used any.
5. Shares are rounded down to the øre. The øre that are left go to those who lost most by that, and
   in a tie to whoever is listed first.

## What's proved, and what's tested

Proved, for every settlement that `settle` returns:

- The households' totals add up to the bill, to the øre, and no share is negative.
- Each apartment has one statement, whose balance is its three shares less its advance payments.
- Each part of the bill is less than an øre from its percentage, and each share is less than an øre
  from the household's proportion of that part.
- A working device keeps its own count, and its units follow rule 2. A failed device is never
  labeled as measured: it's labeled as estimated, or as unknown with no units.
- Heating is divided by floor area exactly when too much is estimated or there are no units, and
  hot water exactly when none was used.

Only tested:

- Which rooms an estimate comes from and how large it is, and that a failed device is only left
  unknown when none works. Whole settlements are compared with a plain model.
- Which buildings are refused, and that the others settle without overflow. Arithmetic is also
  checked at run time.
- Reading and writing JSON, the printed pages and their marks on estimates, and the command.
  test/large.py adds up what it prints for 10,000 apartments.

# Apartment Heating Statement

A library that builds each apartment's share of a building's heat bill from floor area, hot water
and radiator readings, and a small command that drives it.

## Running it

    stet build -o tmp/heating
    tmp/heating summary examples/building.json
    tmp/heating statements examples/building.json
    tmp/heating statements examples/building.json --apartment "st. th."
    tmp/heating json examples/building.json

`summary` is the association's overview, `statements` are the households' pages, and `json` is the
whole settlement. The exit code is 1 for a mistake in the building, and 2 for a wrong command line
or a file that can't be read.

To call it from another Stet project, run `stet add DIR example/heating` there, where DIR is this
folder. [heating.stet](heating.stet) lists all that a caller can use.

```stet
import example/heating { Building }

// Returns the page for one household, or none if there's no such apartment.
pub fn page_for(source: [u8], apartment: Str) -> Text? {
  settlement = heating.settle(Building.from_json(source))
  heating.statement_text(settlement, try settlement.statement_for(apartment))
}
```

A `Building` is plain data, so it can also be written in code, where a hot water meter is
`:working(Meter { start, end })` or `:failed`. `settle` fails with a `Problem`, whose `message()`
says what to mend.

A statement whose meter failed has a `meter_failure`, also in the JSON. That gives the `measured` m³
and an `estimate`, with the m³ that it adds (`hot_water`) and the `sample` that it's from. It has no
`estimate` if there's no apartment to estimate from. The settlement's `failed_meters_percent` is left
out of the JSON when it's 0.

## The building

[examples/building.json](examples/building.json) is one to start from. Amounts are in kroner. Write
every figure with a decimal point and no thousands separator, as in `14400.50`.

| In | Field | Meaning |
|-|-|-|
| the building | `name`, `period`, `bill`, `rules`, `apartments` | The name and period are printed as given |
| `rules` | `fixed_percent`, `hot_water_percent` | Those parts of the bill. Heating is the rest |
| | `discount_percent_per_wall` | 5 if left out |
| | `max_estimated_percent` | 25 if left out. Heating and hot water meet it separately |
| an apartment | `name`, `floor_area`, `advance_payments`, `rooms` | The area is in m², and the payments are one total |
| | `hot_water_meters` | Each has a `start` and an `end`, in m³, or is `"failed"`. List a replaced meter as two |
| a room | `name`, `outside_walls`, `radiators` | |
| | `kind` | `living_room`, `bedroom`, `kitchen`, `bathroom`, `hall` or `other` |
| a radiator | `device`, `watts` | The device's number, and the radiator's rated output |
| | `reading` | `{ "count": 412 }` for the period, or `"failed"`. If the device was replaced, add up its counts |

## How the bill is divided

1. The fixed part is divided by floor area, hot water by m³ used, and heating by units.
2. A working device's units are count × watts / 1,000, less the discount for each of its room's
   outside walls, to the nearest thousandth.
3. A failed device gets as many units per watt as the working devices, after their discounts, in
   rooms of the same kind with as many outside walls. Unless two of those counted more than 0, it's
   rooms of the same kind, on the same condition, and then all rooms, whatever they counted. The
   statement marks the estimate and shows where it came from.
4. An apartment with one or more failed hot water meters gets one estimate, from the apartments that
   list meters, none of them failed. It's their m³ × its floor area / theirs, to the nearest
   thousandth, less what its own working meters measured, and never below 0. That's added to what
   was measured. The statement marks the estimate and ends with its figures.
5. If failed devices are on more than `max_estimated_percent` of the building's radiator watts,
   heating is divided by floor area. So is hot water if apartments with a failed meter have more than
   that of the floor area, or if a meter failed and there's no apartment to estimate from. So is
   either if none was measured.
6. Shares are rounded down to the øre. The øre that are left go to those who lost most by that, and
   in a tie to whoever is listed first.

## Limits

- **An estimate may still be far from what was used.** It only knows what other rooms or apartments
  measured, and it can be 0. A hot water estimate can rest on a single apartment, even an empty one.
- A meter that's stuck or left out, and not listed as `"failed"`, counts as no hot water. When hot
  water goes by m³, the summary asks you to check each apartment that measured none and has no failed
  meter. It can't spot a meter that stopped partway, or one beside another that works.
- The limit on estimates is for the whole building. In a large one, a household whose devices or
  meters all fail is billed like its neighbors, whatever it used.
- If a radiator's device was replaced, add up its counts by hand. Listed twice, the radiator's watts
  count twice, which lowers the estimates that are made from it.
- A page names no other apartment, but it shows the totals behind an estimate, and those can reveal a
  single neighbor's reading.
- A meter's reading of `1.234` is 1.234 m³. It can't be told from the Danish for 1,234.
- The fixed and hot water percentages aren't checked against Danish law, and a single room can't be
  given its own discount.
- A move during the period isn't handled. Listing the apartment twice would count its area twice.

## What's proved, and what's tested

Proved, for every settlement that `settle` returns:

- The households' totals add up to the bill, to the øre, and no share is negative.
- Each apartment has one statement, whose balance is its three shares less its advance payments.
- Each part of the bill is less than an øre from its percentage, and each share is less than an øre
  from the household's proportion of that part.
- A working device keeps its own count, and its units follow rule 2.
- A failed device is labeled as estimated, and its estimate follows rule 3: which rooms it's from,
  their devices' totals, and its size to the nearest thousandth. So it's from fewer than all rooms only
  if two of their devices counted something. It's left unknown, with no units, exactly when no device
  in the building works.
- If every working device's count, after its discount, is between two whole numbers, each failed
  device is billed as if its count were too. That doesn't rule out an estimate of 0, if a working
  device counted next to nothing.
- A household's hot water is what its working meters measured, plus the estimate in its statement,
  which is never negative. The statement has a `meter_failure` exactly when one of its meters failed.
  Its estimate and the figures behind it follow rule 4, and it has none only if there's no apartment
  to estimate from.
- A household whose meter failed has at least as much hot water for each m² as the apartments that
  it's estimated from have together, to within half a liter.
- Heating is divided by floor area exactly when too much is estimated or there are no units. Hot
  water is exactly when too many meters failed, a failed one can't be estimated, or there are no m³.
- The percentages that failed are the failed devices' part of the radiator watts, and the part of the
  floor area that has a failed meter, each rounded up to a hundredth.
- The bill, the rules, the names and the rooms are those that were supplied.

Also proved:

- `settle` refuses a building exactly when it has no apartments, repeats an apartment's name or a
  device's number, discounts a room by 100% or more, or has totals too large for 64 bits, hot water
  estimates included. Names are compared by `unicode.name_key`, and it's only tested that this ignores
  case and outer spaces.
- `statement_for` finds each apartment by its name, and never returns a statement with another name.
- A radiator's row gets the cell ESTIMATED exactly when it's an estimate. The words "includes an
  estimate" are chosen for heating exactly when it goes by units and any of the household's devices
  is estimated, for hot water exactly when it goes by m³ and one of its meters failed, and for the
  summary exactly when either is so. Putting those on the page is only tested.

The proofs are about calls that return, and they start at a `Building` and end before any text is
laid out. These are only tested:

- That a building which isn't refused settles without overflow, on random buildings with figures near
  the limits. Arithmetic is also checked at run time, so an overflow would stop the program.
- Who gets the øre that are left over (rule 6). src/model.tests compares random buildings with a
  plain model, to the øre.
- The printed pages and the JSON that's written. src/pages.tests reads them back for random
  buildings, and checks the amounts, each estimate's mark and note, the summary's "Check" lines, and
  that a page names no other apartment. src/cases.tests has the owner's exact texts.
- Reading JSON, which reason a refusal gives, and the command. A figure's range is checked as it's
  read. test/large.py adds up what the command prints for 10,000 apartments, and test/library.sh
  calls the library from another project.

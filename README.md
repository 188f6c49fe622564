# Apartment Heating Statement

A library that builds each apartment's share of a building's heat bill from floor area, hot water
and radiator readings, and a small command that drives it.

## Running it

    stet build -o tmp/heating
    tmp/heating summary examples/building.json
    tmp/heating statements examples/building.json
    tmp/heating statements examples/building.json --apartment "st. th."
    tmp/heating statements examples/moves.json --apartment "st. th." --household Lund
    tmp/heating json examples/building.json

`summary` is the association's overview, `statements` are the households' pages, and `json` is the
whole settlement. `--apartment` prints all of one apartment's pages, and adding `--household` picks
one of those that it lists. The exit code is 1 for a mistake in the building, and 2 for a wrong
command line or a file that can't be read.

To call it from another Stet project, run `stet add DIR example/heating` there, where DIR is this
folder. [heating.stet](heating.stet) lists all that a caller can use.

```stet
import example/heating { Building }

// Returns the page for one household, or none if it isn't found. Its name only matters after a move.
pub fn page_for(source: [u8], apartment: Str, name: Str) -> Text? {
  settlement = heating.settle(Building.from_json(source))
  statement = try settlement.statement_for(apartment)
  if statement.households.is_empty() { return heating.statement_text(settlement, statement) }
  heating.household_text(settlement, statement, try statement.household_named(name))
}
```

A `Building` can also be read inside your own JSON. Use `json.decode_strict`, since `json.decode` skips
a misspelled rule. The library's types for kroner, m² and percentages refuse three decimal places
however they're read, even in a record of your own, since in Danish 14.400 means 14,400. A `Decimal` or
a float of your own doesn't, and a literal `14.400` in code is 14.40.

A `Building` is plain data, so it can also be written in code, where a hot water meter is
`:working(Meter { start, end })` or `:failed`. `settle` fails with a `Problem`, whose `message()`
says what to mend.

A statement whose meter failed has a `meter_failure`, also in the JSON. That gives the `measured` m³
and an `estimate`, with the m³ that it adds (`hot_water`) and the `sample` that it's from. It has no
`estimate` if there's no apartment to estimate from. The settlement's `failed_meters_percent` is left
out of the JSON when it's 0.

A statement's `no_access` is its apartment's, and is left out of the JSON when it's false.

Where people moved, the statement is still the whole apartment's, with their payments added up, and
`statement_text` gives a page about the apartment with no names or payments. The statement's
`households`, which the JSON otherwise leaves out, has each one's dates, use, shares, payments and
balance. Their `meters` and `radiators` give each part of that use, with a `basis` that's `measured`
or `estimated`.

## The building

[examples/building.json](examples/building.json) is one to start from. Amounts are in kroner. Write
every figure with a decimal point and no thousands separator, as in `14400.50`.

| In | Field | Meaning |
|-|-|-|
| the building | `name`, `period`, `bill`, `rules`, `apartments` | The name and period are printed as given |
| | `first_day`, `last_day` | Needed after a move, and written 2026-05-01. Both are included, in at most 731 days |
| | `degree_days` | Needed after a move. Twelve whole numbers from 0 to 9,999, January first |
| `rules` | `fixed_percent`, `hot_water_percent` | Those parts of the bill. Heating is the rest |
| | `discount_percent_per_wall` | 5 if left out |
| | `max_estimated_percent` | 25 if left out. Heating and hot water meet it separately |
| an apartment | `name`, `floor_area`, `advance_payments`, `rooms` | The area is in m², and the payments are one total |
| | `hot_water_meters` | Each has a `start` and an `end`, in m³, or is `"failed"`. List a replaced meter as two |
| | `households` | After a move, two or more in order, in place of `advance_payments`. List an empty spell as one |
| | `no_access` | `true` if you couldn't get in to read its radiators. `false` if left out |
| a household | `name`, `advance_payments` | The name is unique in its apartment |
| | `moved_in` | Its first day, for all but the first. Everyone stays at least a day |
| a room | `name`, `outside_walls`, `radiators` | |
| | `kind` | `living_room`, `bedroom`, `kitchen`, `bathroom`, `hall` or `other` |
| a radiator | `device`, `watts` | The device's number, and the radiator's rated output |
| | `reading` | `{ "count": 412 }` for the period, or `"failed"`. If the device was replaced, add up its counts. It may be left out only with `no_access` |
| a working meter or radiator | `at_moves` | For each move, `"unread"`, or what the meter showed, or the count since the period began. They never fall. If it's left out, every move is unread |

## How the bill is divided

1. The fixed part is divided by floor area, hot water by m³ used, and heating by units.
2. A working device's units are count × watts / 1,000, less the discount for each of its room's
   outside walls, to the nearest thousandth.
3. A failed device gets as many units per watt as the working devices, after their discounts, in
   rooms of the same kind with as many outside walls. Unless two of those counted more than 0, it's
   rooms of the same kind, on the same condition, and then all rooms, whatever they counted. The
   statement marks the estimate and shows where it came from.
4. An apartment with one or more failed hot water meters gets one estimate, from the apartments that
   list meters, none of them failed. It's their m³ × its floor area / theirs, to the nearest
   thousandth, less what its own working meters measured, and never below 0. That's added to what
   was measured. The statement marks the estimate and ends with its figures.
5. If failed devices are on more than `max_estimated_percent` of the building's radiator watts,
   heating is divided by floor area. So is hot water if apartments with a failed meter have more than
   that of the floor area, or if a meter failed and there's no apartment to estimate from. So is
   either if none was measured.
6. Shares are rounded down to the øre. The øre that are left go to those who lost most by that, and
   in a tie to whoever is listed first.

## When you couldn't get in

Give the apartment `"no_access": true`, and leave out its radiators' readings. They're estimated just
as if their devices had failed, and count toward the limit in rule 5. A radiator that does have a count
is still billed on it. List a hot water meter that wasn't read as `"failed"`.

The apartment's own pages say "no access" in the Count column, and explain it above the estimates. A
neighbor's page counts those radiators among the failed ones. The summary ends with whom to visit again:

    Check st. tv.: there was no access to read its devices.

If some radiators have a count, the pages say that only the others count as failed, and if all have one,
they say nothing about access. Any count may be last year's, so the summary's line is then:

    Check st. tv.: it's listed as no access, but has counts.

## When people move

In [examples/moves.json](examples/moves.json), Holm took over from Jensen on the first of May, and the
meter and the devices were read that day. These are some of the lines that say so:

    "first_day": "2026-01-01",
    "last_day": "2026-12-31",
    "degree_days": [520, 480, 450, 300, 120, 20, 0, 0, 60, 220, 360, 470],
    …
    "households": [
      { "name": "Jensen", "advance_payments": 4800 },
      { "name": "Holm", "moved_in": "2026-05-01", "advance_payments": 9600 }
    ],
    "hot_water_meters": [{ "start": 212.4, "end": 243.15, "at_moves": [224.9] }],
    …
    { "device": "1011", "watts": 1400, "reading": { "count": 1820 }, "at_moves": [1100] },

Each gets its own page, and its own line in the summary:

    Apartment             Fixed  Hot water    Heating      Total  Paid in advance    Balance
    st. tv. (Jensen)   1,403.69   1,191.59   4,517.78   7,113.06         4,800.00   2,313.06
    st. tv. (Holm)     2,865.86   1,739.72   3,249.87   7,855.45         9,600.00  -1,744.55

The apartments are settled as above. Then, within one:

7. Each meter's or device's readings cut the period into stretches. A meter's stretch has the m³
   between its readings, and a radiator's units are divided by what was counted in each.
8. Households that share a stretch divide its m³ by days and its units by degree days. Each part is
   marked ESTIMATED, even if it's 0, but doesn't count toward the limit in rule 5. An estimate for a
   failed device or meter is one stretch that all share.
9. The fixed share is divided by days, hot water by the households' m³, and heating by their units.
   A share that came from floor area goes by days for hot water, and by degree days for heating.

A month's degree days are spread evenly over its days. If none of those who share has any, days are
used. Every division rounds as in rule 6, to the øre or the thousandth.

## What the summary asks you to check

It ends with these lines, in this order, and no household's page has them. They change no amount.

| Line | When |
|-|-|
| `Check st. tv.: no hot water was measured.` | Hot water goes by m³, and the apartment has 0 m³ and no failed meter |
| `Check st. tv. (Holm): no hot water was measured.` | The same for a household, even an empty spell, unless its apartment has that line |
| `Check 1. tv.: no heat was measured.` | Heating goes by units, and the whole apartment has 0 |
| One of the two lines about no access, above | The apartment has `no_access` |

The first two are listed together. Each kind follows the building's order, and then the households'.

## Limits

- **An estimate may still be far from what was used.** It only knows what other rooms or apartments
  measured, and it can be 0. A hot water estimate can rest on a single apartment, even an empty one.
- A meter that's stuck or left out, and not listed as `"failed"`, counts as no hot water. The summary
  only asks for a check if that leaves an apartment or a household with none. It can't otherwise spot a
  meter that stopped partway, or one beside another that works. The same goes for a radiator's device,
  where only a whole apartment with no heat is checked.
- A meter that's listed twice is billed twice, since meters have no number. Without a move, no page
  shows a meter's readings.
- A device that's listed twice is billed twice if the two numbers differ by an invisible character, such
  as a zero-width space.
- The limit on estimates is for the whole building. In a large one, a household whose devices or
  meters all fail is billed like its neighbors, whatever it used.
- In a small building, one missed visit can pass that limit. Heating then goes by floor area, which sets
  every neighbor's readings aside and rewards a heavy user who was out.
- If a radiator's device was replaced, add up its counts by hand. Listed twice, the radiator's watts
  count twice, which lowers the estimates that are made from it. If the old device is listed as
  `"failed"`, the radiator is billed for a whole period's estimate as well as its count.
- A page names no other apartment, but it shows the totals behind an estimate, and those can reveal a
  single neighbor's reading.
- A meter's reading of `1.234` is 1.234 m³. It can't be told from the Danish for 1,234.
- The fixed and hot water percentages aren't checked against Danish law, and a single room can't be
  given its own discount.
- **A device or meter that failed after a move is estimated for the whole period.** What it showed at
  the move can't be given, so a household that had left by then shares the estimate too. The same
  goes for a radiator that has no reading because there was no access.
- The input can't say when a meter failed. So a household also shares the estimate for one that failed
  and was replaced before it came, even if all of its own hot water was read.
- `degree_days` always begins with January. A list that begins with the period's first month moves
  heating between households with no warning, and no page shows the months.
- If a meter was replaced in an apartment where people moved, give both meters a reading at each move:
  the old one's `end` once it was gone, and the new one's `start` before it came. Otherwise households
  share a meter that wasn't there in their time.
- A household's page shows the whole apartment's use and shares, so with one move it can work out the
  other household's. It can't work out what the other paid in advance.
- `household_text` doesn't check that the household is one of that statement's. Given another
  apartment's, it prints figures from both. The command never does that.

## What's proved, and what's tested

The numbered rules are those above. A radiator with no reading counts here as a failed device, and one
with a count as a working device, whatever `no_access` says.

Proved of the money, in every settlement that `settle` returns:

- The apartments' totals add up to the bill, to the øre, and no share is negative.
- Each apartment has one statement, whose balance is its three shares less its advance payments.
- Each part of the bill is less than an øre from its percentage, and each share is less than an øre
  from the apartment's proportion of that part.
- Heating and hot water are divided by floor area exactly when rule 5 says so. The percentages given
  for failed devices and meters are the true ones, rounded up to a hundredth.
- The bill, the rules, the names, the rooms and each apartment's `no_access` are those that were supplied.

Proved of the readings and estimates:

- A working device keeps its own count, and its units follow rule 2.
- A failed device is labeled as estimated, and its estimate and the figures behind it follow rule 3.
  Only when no device in the building works is it left unknown, with no units.
- For its radiator's size, an estimate lies between the lowest and the highest working device, after
  their discounts and to within one count. So it can be 0, if a working device counted next to nothing.
- An apartment's hot water is what its working meters measured, plus the estimate in its statement,
  which is never negative.
- A statement has a `meter_failure` exactly when one of its meters failed. The estimate and the figures
  behind it follow rule 4, and there's none only if there's no apartment to estimate from.
- An apartment whose meter failed has at least as much hot water for each m² as the apartments that
  it's estimated from have together, to within half a liter.

Proved after a move:

- Each listed household has one statement, whose balance is its three shares less its own advance
  payments. The households' shares add up to each of the apartment's, to the øre.
- A household's use is the sum of its parts: one of each working meter, one of each radiator whose
  units are known, and one of any hot water estimate.
- If a meter or radiator was read as a household came and as it left, its part follows those readings:
  the m³ between them, or its count's proportion of the units, to within a thousandth. Every other part
  is labeled as estimated, and its size is only tested.
- A share that came from readings is divided by the households' m³ or units, each to within an øre.
  Dividing the fixed share, or one that came from floor area, fairly by time is only tested.

Proved of refusals and of finding a statement:

- `settle` refuses a building exactly when it has no apartments, repeats an apartment's name or a
  device's number, lacks a reading in an apartment without `no_access`, discounts a room by 100% or
  more, has totals too large for 64 bits (hot water estimates included), or breaks a rule above on
  its dates, `advance_payments`, `households` or `at_moves`.
- `statement_for` finds each apartment by its name, and never returns a statement with another name.
  `household_named` does the same for households. That names are compared without regard to case or
  spaces around them is only tested.

Proved of the pages:

- No page uses another apartment's statement, so none can show a neighbor's name, payments or
  `no_access`. A page does show totals, which can reveal a neighbor's reading (see Limits).
- After a move, a household's page can't show another household's name or payments. That the page
  about the whole apartment (`statement_text`) leaves them out is only tested.
- The right marks are chosen, but putting them on the page is only tested. A radiator's row gets
  ESTIMATED exactly when it's an estimate, and so does a household's part after a move. A share gets
  "includes an estimate" exactly when it's divided by use and some of that apartment's or household's
  own use is estimated. Its line in the summary gets those words exactly when either share does.

The proofs start at a `Building`, after the JSON is read, and say nothing of a call that stops the
program. These are only tested:

- That a building which isn't refused settles without overflow, on random buildings with figures near
  the limits. Arithmetic is also checked at run time, so an overflow would stop the program.
- Who gets the øre that are left over (rule 6). src/model.tests compares random buildings with a
  plain model, to the øre.
- Each household's dates, days and degree days, all that's divided by those, and that the households'
  use adds up to the apartment's. Also that a move doesn't shift even a spare øre between apartments.
  src/move_model.tests checks these on random moves.
- That the whole settlement is the same, to the øre, with no access as with those devices listed as
  failed, and so is every page of an apartment that was read. That's checked on random buildings with
  moves, as is what the pages and the summary say about no access.
- The printed pages and the JSON that's written. src/pages.tests reads them back for random
  buildings, and checks the amounts, each estimate's mark and note, the summary's "Check" lines, and
  that a page names no other apartment and never says that a device with a count counts as failed.
  src/cases.tests, src/move_cases.tests, src/access_cases.tests and src/check_cases.tests have the
  owner's exact texts.
- Reading JSON, which reason a refusal gives, and the command. A figure's range is checked as it's
  read. test/large.py adds up what the command prints for 10,000 apartments, some with a move every
  day, and test/library.sh calls the library from another project.
- That three decimal places are refused. src/figures.tests adds a third to each such figure of random
  buildings and reads them in seven ways. It also tries a caller's own JSON and CSV.

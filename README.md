# Apartment Heating Statement

A Danish housing association gets one heating bill, and has to explain it to every household. This
program divides the bill by floor area, hot water and radiator readings. It prints a summary for
whoever keeps the association's accounts, and a page for each household that shows how its share came
about. It's a Stet library with a small command, so a programmer can also call it from other code.

## Running it

You describe the building in a JSON file. [examples/building.json](examples/building.json) has four
apartments and one failed device. From this folder, build the command with `stet build -o tmp/heating`,
and then print the summary:

```console
$ tmp/heating summary examples/building.json
Heating summary
Lærkevej 12, 2026. Amounts are in kroner.

Apartment      Fixed  Hot water    Heating      Total  Paid in advance    Balance
st. tv.     4,269.55   3,135.72   7,767.65  15,172.92        14,400.00     772.92
st. th.     3,415.64   1,721.33   4,999.24  10,136.21        10,800.00    -663.79  includes an estimate
1. tv.      4,269.54   4,153.42   9,575.10  17,998.06        14,400.00   3,598.06
1. th.      3,415.64   1,236.44   3,275.30   7,927.38        10,800.00  -2,872.62
Building   15,370.37  10,246.91  25,617.29  51,234.57        50,400.00     834.57

A negative balance is a refund.
The bill is 30% fixed and 20% hot water, and the rest is heating.
Devices failed on 5.93% of the building's radiators, by size. Up to 25% may be estimated.
The building's units include those estimates.
```

Deal with any [lines that begin with "Check"](#what-the-summary-asks-you-to-check), and then print a
household's page:

```console
$ tmp/heating statements examples/building.json --apartment "st. th."
Heating statement for st. th.
Lærkevej 12, 2026. Amounts are in kroner.

                  Building                      Your part  Your share
Fixed            15,370.37             58.00 of 261.00 m²    3,415.64
Hot water        10,246.91           16.880 of 100.485 m³    1,721.33
Heating          25,617.29  3,175.412 of 16,271.562 units    4,999.24  includes an estimate
Total            51,234.57                                  10,136.21
Paid in advance                                             10,800.00
To be refunded                                                 663.79

The bill is 30% fixed and 20% hot water, and the rest is heating.
Devices failed on 5.93% of the building's radiators, by size. Up to 25% may be estimated.
The building's units include those estimates.

Room         Device   Count  Watts  Outside walls  Discount      Units
Stue         1021     1,390  1,600              1        5%  2,112.800
Soveværelse  1022    failed    800              1              370.612  ESTIMATED
Bad          1023     1,730    400              0        0%    692.000

Units are the count × watts / 1,000, less the discount for outside walls.

Device 1022 is estimated from 2 working devices in bedrooms with 1 outside wall:
  787.550 units after discounts × 800 W / 1,700 W.
```

Without `--apartment`, it prints every page. Where people moved, `--household NAME` picks one of the
apartment's pages. `tmp/heating json FILE` prints the whole settlement as JSON. The exit code is 1 for a
mistake in the building, and 2 for a wrong command line or a file that can't be read.

## Filling in the file

Start from a copy of the example. Amounts are in kroner. Write every figure with a decimal point and no
thousands separator, as in `14400.50`. Kroner, m² and percentages with three decimal places are refused,
since in Danish 14.400 means 14,400.

| In | Field | Meaning |
|-|-|-|
| the building | `name`, `period`, `bill`, `rules`, `apartments` | The name and the period are printed as given. |
| `rules` | `fixed_percent`, `hot_water_percent` | These are two parts of the bill, and heating is the rest. |
| | `discount_percent_per_wall` | It's 5 if it's left out. |
| | `max_estimated_percent` | It's 25 if it's left out. |
| an apartment | `name`, `floor_area`, `advance_payments`, `rooms` | The area is in m², and the payments are one total. |
| | `hot_water_meters` | Each has a `start` and an `end` in m³, or is `"failed"`. List a replaced meter as two. |
| a room | `name`, `kind`, `outside_walls`, `radiators` | The kind is `living_room`, `bedroom`, `kitchen`, `bathroom`, `hall` or `other`. |
| a radiator | `device`, `watts` | These are the device's number, which is unique in the building, and the radiator's rated output. |
| | `reading` | It's `{ "count": 412 }` for the period, or `"failed"`. |

### If you couldn't get in

Give the apartment `"no_access": true`, and leave out its radiators' readings, which no other apartment
may do. They're estimated as if their devices had failed, but a radiator that does have a count is
billed on it. List a hot water meter that wasn't read as `"failed"`.

The apartment's own pages say "no access" in the Count column, and that those devices count as failed.
If every radiator has a count, they say nothing about access.

### If people moved

In [examples/moves.json](examples/moves.json), Holm took over from Jensen on the first of May. Each
household gets its own page and its own line in the summary. A move needs these fields:

| In | Field | Meaning |
|-|-|-|
| the building | `first_day`, `last_day` | They're written 2026-05-01. Both are in the period, which has at most 731 days. |
| | `degree_days` | These are twelve whole numbers from 0 to 9,999, January first. |
| an apartment | `households` | List two or more in order, in place of `advance_payments`. An empty spell is one of them. |
| a household | `name`, `advance_payments` | The name is unique in its apartment. |
| | `moved_in` | All but the first give their first day. Everyone stays at least a day. |
| a working meter or radiator | `at_moves` | For each move, give `"unread"`, or what the meter showed, or the count since the period began. They never fall. If it's left out, every move is unread. |

### Slips that move money

The program accepts each of these, so look for them yourself.

- **A meter is stuck or left out, and isn't listed as `"failed"`.** It counts as no hot water, and the
  summary only asks for a check if that leaves an apartment or a household with none. It misses a meter
  that stopped partway, or one beside another that works. The same goes for a radiator's device, where
  only a whole apartment with no heat is checked.
- **A meter's reading has a thousands separator.** `1.234` is read as 1.234 m³, and never as 1,234.
- **A meter is listed twice.** It's billed twice, since meters have no number. Without a move, no page
  shows a meter's readings.
- **A device is listed twice, with an invisible character in one number.** A zero-width space is enough
  to have it billed twice.
- **A replaced device is listed as two.** List it once, and add up its counts by hand. Otherwise the
  radiator's watts count twice, which lowers the estimates that are made from it. If the old device is
  listed as `"failed"`, the radiator is billed for a whole period's estimate as well as its count.
- **`degree_days` begins with the period's first month, and not with January.** That moves heating
  between households, and no page shows the months.
- **A replaced meter has no reading at a move.** Households then share a meter that wasn't there in their
  time. At each move, give the old meter's `end` once it was gone, and the new one's `start` before it came.
- **The fixed or hot water percentage is wrong.** They aren't checked against Danish law.

## What the summary asks you to check

The summary ends with these lines. They change no amount, and no household's page has them.

| Line | When |
|-|-|
| `Check st. tv.: no hot water was measured.` | Hot water goes by m³, and the apartment has 0 m³ and no failed meter. |
| `Check st. tv. (Holm): no hot water was measured.` | The same is true of a household, even an empty spell, and its apartment has no such line. |
| `Check 1. tv.: no heat was measured.` | Heating goes by units, and the whole apartment has 0. One household may well use none in a summer. |
| `Check st. tv.: there was no access to read its devices.` | The apartment has `no_access` and no counts, so visit it again. |
| `Check st. tv.: it's listed as no access, but has counts.` | It has `no_access` and some counts, which may be last year's. |

Hot water comes first, then heat, and then no access. Each kind follows the building's order, and then
the households'.

## How the bill is divided

1. The fixed part is divided by floor area, hot water by m³ used, and heating by units.
2. A working device's units are count × watts / 1,000, less the discount for each of its room's
   outside walls, to the nearest thousandth.
3. A failed or unread device gets as many units per watt as the working devices, after their discounts,
   in rooms of the same kind with as many outside walls. Unless two of those counted more than 0, it's
   rooms of the same kind, on the same condition, and then all rooms, whatever they counted.
4. An apartment with one or more failed hot water meters gets one estimate, from the apartments that
   list meters, none of them failed. It's their m³ × its floor area / theirs, to the nearest
   thousandth, less what its own working meters measured, and never below 0. That's added to what
   was measured.
5. If failed or unread devices are on more than `max_estimated_percent` of the building's radiator watts,
   heating is divided by floor area. So is hot water if apartments with a failed meter have more than
   that of the floor area, or if a meter failed and there's no apartment to estimate from. So is
   either if none was measured.
6. Shares are rounded down to the øre. The øre that are left go to those who lost most by that, and
   in a tie to whoever is listed first.

A page marks each estimate, and shows the figures behind it. After a move, the apartment's shares are
then divided among its households:

7. Each meter's or device's readings cut the period into stretches. A meter's stretch has the m³
   between its readings, and a radiator's units are divided by what was counted in each.
8. Households that share a stretch divide its m³ by days and its units by degree days. Each part is
   marked ESTIMATED, even if it's 0, but doesn't count toward the limit in rule 5. An estimate for a
   failed device or meter is one stretch that all share.
9. The fixed share is divided by days, hot water by the households' m³, and heating by their units.
   A share that came from floor area goes by days for hot water, and by degree days for heating.

A month's degree days are spread evenly over its days. If none of those who share has any, days are
used. Every division rounds as in rule 6, to the øre or the thousandth.

## Limits

Even with a correct file, a share can differ from what was used:

- An estimate only knows what other rooms or apartments measured, so it may be far off, and it can be 0.
  A hot water estimate can rest on a single apartment, even one that's empty or whose meter is stuck.
- The limit on estimates is for the whole building. In a large one, a household whose devices or meters
  all fail is billed like its neighbors, whatever it used. In a small one, a single missed visit can pass
  the limit, which sets every neighbor's readings aside and rewards a heavy user who was out.
- A single room can't be given its own discount.
- A device or meter that failed after a move is estimated for the whole period, and so is a radiator that
  wasn't read. It can't have `at_moves`, so a household that had already left shares the estimate.
- The file can't say when a meter failed. So a household also shares the estimate for one that failed
  and was replaced before it came, even if all of its own hot water was read.

A page can reveal something about others:

- It names no other apartment, but the totals behind an estimate can reveal a single neighbor's reading.
- It shows the whole apartment's use and shares, so with one move a household can work out the other's.
  It can't work out what the other paid in advance.

## Calling the library

In another Stet project, run `stet add DIR example/heating`, where DIR is this folder.
[heating.stet](heating.stet) lists all that a caller can use.

```stet
import example/heating { Building }

// Returns the page for one household, or none if it isn't found. Its name only matters after a move.
pub fn page_for(source: [u8], apartment: Str, name: Str) -> Text? {
  settlement = heating.settle(Building.from_json(source))
  statement = try settlement.statement_for(apartment)
  if statement.households.is_empty() { return heating.statement_text(settlement, statement) }
  heating.household_text(settlement, statement, try statement.household_named(name))
}
```

`settle` fails with a `Problem`, whose `message()` says what to mend. A `Building` can also be written
in code, where a meter is `:working(Meter { start, end })` or `:failed`, or be read inside your own JSON.

A statement is always a whole apartment's, with its payments added up. After a move, its `households`
have each one's dates, use, shares, payments and balance, and `statement_text` gives a page with no
names or payments. A statement's `meter_failure` gives the `measured` m³ and any `estimate`. The JSON
leaves out `households`, `meter_failure`, `no_access` and `failed_meters_percent` where they don't apply.

A caller has three slips of its own to avoid:

- `json.decode` skips a misspelled rule, so read a `Building` with `json.decode_strict`.
- The library's types for kroner, m² and percentages refuse 14.400 however they're read. A `Decimal` or a
  float of your own doesn't, and a literal `14.400` in code is 14.40.
- `household_text` doesn't check that the household is one of that statement's. Given another
  apartment's, it prints figures from both. The command never does that.

## What's proved, and what's only tested

The proofs start at a `Building`, after the JSON is read, and say nothing of a call that stops the
program. The numbered rules are those above. A radiator with no reading counts here as a failed device,
and one with a count as a working device, whatever `no_access` says.

This is proved of the money, in every settlement:

- The apartments' totals add up to the bill, to the øre, and no share is negative.
- Each apartment has one statement, whose balance is its three shares less its advance payments.
- Each part of the bill is less than an øre from its percentage, and each share is less than an øre
  from the apartment's proportion of that part.
- Heating and hot water are divided by floor area exactly when rule 5 says so. The percentages given
  for failed devices and meters are the true ones, rounded up to a hundredth.
- The bill, the rules, the names, the rooms and each apartment's `no_access` are those that were supplied.

This is proved of the readings and estimates:

- A working device keeps its own count, and its units follow rule 2.
- A failed device is labeled as estimated, and its estimate and the figures behind it follow rule 3.
  Only when no device in the building works is it left unknown, with no units.
- For its radiator's size, an estimate lies between the lowest and the highest working device, after
  their discounts and to within one count.
- An apartment's hot water is what its working meters measured, plus an estimate that follows rule 4 and
  is never negative. Its statement has a `meter_failure` exactly when a meter failed, and that lacks an
  estimate only if there's no apartment to estimate from.
- An apartment whose meter failed has at least as much hot water for each m² as the apartments that
  it's estimated from have together, to within half a liter.

This is proved after a move:

- Each listed household has one statement, whose balance is its three shares less its own advance
  payments. The households' shares add up to each of the apartment's, to the øre.
- A household's use is the sum of its parts: one of each working meter, one of each radiator whose
  units are known, and one of any hot water estimate.
- If a meter or radiator was read as a household came and as it left, its part follows those readings,
  to within a thousandth. Every other part is labeled as estimated.
- A share that came from readings is divided by the households' m³ or units, each to within an øre.

This is proved of refusals, lookups and pages:

- `settle` refuses a building exactly when it has no apartments, repeats an apartment's name or a
  device's number, lacks a reading in an apartment without `no_access`, discounts a room by 100% or
  more, has totals too large for 64 bits (estimates included), or breaks a rule above on its dates,
  `advance_payments`, `households` or `at_moves`.
- `statement_for` finds each apartment by its name, and never returns a statement with another name.
  `household_named` does the same for households.
- No page uses another apartment's statement, so none can show a neighbor's name, payments or
  `no_access`. A household's page can't show another household's name or payments.
- The right marks are chosen. A radiator's row or a household's part gets ESTIMATED exactly when it's an
  estimate. A share gets "includes an estimate" exactly when it's divided by use and some of that
  apartment's or household's own use is estimated, and a line in the summary when either share does.

The rest is only tested, mostly on random buildings as well as on exact examples:

- A building that isn't refused settles without overflow, which would stop the program.
- The øre that are left over go as rule 6 says. A plain model checks every share to the øre.
- Each household's dates, days and degree days are right, and so is all that's divided by those, which
  includes its fixed share and its estimated parts. The households' use adds up to the apartment's, and
  a move shifts no øre between apartments. A second model checks these.
- No access gives the same amounts, and the same pages for the neighbors, as failed devices do.
- The printed pages, the summary and the JSON have the right amounts, marks, notes and "Check" lines.
  The page about a whole apartment leaves out its households' names and payments, and no page says that
  a device with a count counts as failed.
- A building's JSON is read correctly, three decimal places are refused, and a refusal gives the right
  reason. Names are compared without regard to case or spaces around them.
- The command works, even for 10,000 apartments, and another project can call the library.

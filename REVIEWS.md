# Reviews

The owner has since decided every case below. Cases 1, 4, 6 and 8 and the `"rules.*"` message are fixed.
The others stay as they are, and README.md gives each under Limits.

## 2027-01-07, after `no_access` (6765032)

**No bug found.** What was tried:
- 10,000 random buildings through the built command, against a separate model in exact fractions. They
  had moves, no access, failures, ties, periods of 1 to 731 days and figures up to 64 bits. 308 were
  refused as too large. In the rest every share, balance and summary mark matched, no page named
  another apartment or household, and no access changed no amount and no neighbor's page from "failed".
- About 100 odd or damaged inputs: Danish separators, nulls, repeated and misspelled fields, edge dates,
  odd names, other encodings, a file cut short or doubled, a link and a pipe.
- 100,000 apartments, which took at most 2.2 s for each command.
- The library from another project: README.md's sample, a building changed in code, and a building and
  a settlement written as JSON and read back.

### For the owner to decide
README.md or NOTES.md allows each of these, but each could hurt a household. Amounts are in kroner.

1. **A page says that devices "count as failed" while it bills their counts** (open question 1). In
   examples/building.json, give st. tv. `"no_access": true`, keep its counts, and set
   `max_estimated_percent` to 40. Its heating is 7,767.65, with nothing estimated, yet its page has that
   line. The ticket has all its radiators estimated, which gives 6,873.69. So counts left over from last
   year's file are billed with no warning. Should such a building be refused?
2. **A household that was read as it left pays for the next one's missed visit** (open question 2). In
   examples/moves.json, set the limit to 40 and each `at_moves` of st. tv.'s radiators to `[100]`.
   Jensen's heating is 523.47. With `no_access` and no final readings, those `at_moves` are refused.
   Without them Jensen pays 4,009.65. The same goes for a device that failed after a move.
3. **A household shares the estimate for a meter that failed before it came.** README.md's Limits only
   names a failure after a move. In examples/moves.json, set the limit to 60 and st. tv.'s meters to
   `["failed", { "start": 0, "end": 10, "at_moves": [2] }]`, for one that was replaced in Jensen's time.
   All of Holm's 8 m³ were read, but Holm is billed for 20.998. The input can't say when a meter failed.
4. **An apartment with no heat counted pays no heating, and the summary asks for no check,** as it does
   for hot water. In examples/building.json, give 1. tv. `"rooms": []`, or counts of 0. Its heating falls
   from 9,575.10 to 0.00, and st. tv.'s rises from 7,767.65 to 12,403.93.
5. **These slips also move money with no warning.** The first two are in st. tv. of
   examples/building.json, and the owner has confirmed the first.
   - A meter from `1.212` to `1.243`, meant as 31 m³, pays 4.55 for hot water, where 30.75 m³ pay 3,135.72.
   - Device 1011 listed again with a zero-width space in its number is billed twice, so heating is
     9,972.52 in place of 7,767.65.
   - In examples/moves.json, replace st. tv.'s meter with `{ "start": 212.4, "end": 222.4 }` and
     `{ "start": 0, "end": 20.75, "at_moves": [2.5] }`. Holm shares the old meter, which has no
     `at_moves`, and pays 2,379.56 in place of 1,739.72. It's marked as an estimate.

The owner has already confirmed two more, and both behave as README.md says: an apartment billed on
estimates alone, and a hot water estimate that rests on one neighbor and shows that neighbor's reading.

## 2027-01-07, a second look (b08c8bd)

**No bug found.** This one looked where the review above didn't:
- The working on the pages. For 3,000 random buildings (28,848 pages), a separate script redid each
  share, part and estimate from the printed figures, and checked those figures, the dates and the
  summary's lines against the input. Reordering apartments, rooms and meters changed nobody's use, and
  no apartment's share by more than an øre.
- 69 odd values in each of 44 places in the JSON, such as tagged forms, exponents, quoted figures and
  other ways to write a date. None caused a panic. Line breaks and escapes in a name add no line.
- Other ways to be large: 80,000 rooms, radiators or meters in one apartment, 80,000 equal apartments
  that all have a move, and 731 households with 300 radiators. The slowest command took 3.4 s.
- The command line: empty, repeated and misplaced options, a name that begins with a dash, and its own
  JSON as input, which is refused. A full disk gives a message and exit code 101.
- The library from another project, with a `Building` inside the caller's own JSON.

### For the owner to decide
These follow the five above, which are still open. Amounts are in kroner.

6. **Only `Building.from_json` refuses 14.400 kroner.** A caller can also read a `Building` with
   `json.decode_strict`, as it might for a file of several buildings. In examples/building.json, write
   each `14400` as `14.400` and read it that way. st. tv. has then paid 14.40, and owes 15,158.52 in
   place of 772.92. It isn't counted as a bug, since README.md only shows `from_json`. But NOTES.md gives
   the refusal with no exception, and nothing warns a caller off the other way.
7. **One missed visit can set every neighbor's readings aside, and reward whoever was out.** In
   examples/building.json, give 1. tv. `"no_access": true` and no readings. That passes the limit, as the
   ticket asks, and the pages say so. Its heating falls from 9,575.10 to 7,115.91, while that of 1. th.,
   which was read, rises from 3,275.30 to 5,692.73.
8. **A meter that sticks at a move gives the next household free hot water, with no check.** README.md
   says that a meter which stopped partway can't be spotted, but here the readings show it. In
   examples/moves.json, set the `end` of st. tv.'s meter to 224.9, as at the move. Holm pays 0.00 for 245
   days, and Jensen's hot water rises from 1,191.59 to 1,524.33. "Check" lines are only about apartments.
9. **More slips that move money with no warning.**
   - Degree days listed from the period's first month, and not from January. In examples/moves.json, use
     2026-07-01 to 2027-06-30, move Holm in on 2026-11-01, and drop the `at_moves` of st. tv.'s radiators.
     Jensen's heating is 724.98, but 4,531.13 if the list begins with July. No page shows the months.
   - A meter listed twice, since meters have no number. In examples/building.json, st. tv.'s hot water is
     then 4,801.96 in place of 3,135.72. Without a move, no page shows a meter's readings.
   - A replaced device listed as `"failed"` beside its replacement. The radiator is billed for a whole
     period's estimate as well as its count: 9,563.53 in place of 7,767.65, with a failed 1,400 W device
     beside st. tv.'s 1011. README.md's Limits only says that listing one twice lowers estimates.

Two small things, which change no amount:
- `"fixed_percent": 30.000` is rightly refused, but the message names `"rules.*"` and not the field.
- `household_text` doesn't check that the household belongs to the statement. Given st. th.'s statement
  and Jensen of st. tv., it prints "st. th. (Jensen)" with figures from both. The command never does that.

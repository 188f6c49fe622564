# Reviews

## 2027-01-07, after `no_access` (6765032)

**No bug found.** What was tried:
- 10,000 random buildings through the built command, against a separate model in exact fractions. They
  had moves, no access, failures, ties, periods of 1 to 731 days and figures up to 64 bits. 308 were
  refused as too large. In the rest every share, balance and summary mark matched, no page named
  another apartment or household, and no access changed no amount and no neighbor's page from "failed".
- About 100 odd or damaged inputs: Danish separators, nulls, repeated and misspelled fields, edge dates,
  odd names, other encodings, a file cut short or doubled, a link and a pipe.
- 100,000 apartments, which took at most 2.2 s for each command.
- The library from another project: README.md's sample, a building changed in code, and a building and
  a settlement written as JSON and read back.

### For the owner to decide
README.md or NOTES.md allows each of these, but each could hurt a household. Amounts are in kroner.

1. **A page says that devices "count as failed" while it bills their counts** (open question 1). In
   examples/building.json, give st. tv. `"no_access": true`, keep its counts, and set
   `max_estimated_percent` to 40. Its heating is 7,767.65, with nothing estimated, yet its page has that
   line. The ticket has all its radiators estimated, which gives 6,873.69. So counts left over from last
   year's file are billed with no warning. Should such a building be refused?
2. **A household that was read as it left pays for the next one's missed visit** (open question 2). In
   examples/moves.json, set the limit to 40 and each `at_moves` of st. tv.'s radiators to `[100]`.
   Jensen's heating is 523.47. With `no_access` and no final readings, those `at_moves` are refused.
   Without them Jensen pays 4,009.65. The same goes for a device that failed after a move.
3. **A household shares the estimate for a meter that failed before it came.** README.md's Limits only
   names a failure after a move. In examples/moves.json, set the limit to 60 and st. tv.'s meters to
   `["failed", { "start": 0, "end": 10, "at_moves": [2] }]`, for one that was replaced in Jensen's time.
   All of Holm's 8 m³ were read, but Holm is billed for 20.998. The input can't say when a meter failed.
4. **An apartment with no heat counted pays no heating, and the summary asks for no check,** as it does
   for hot water. In examples/building.json, give 1. tv. `"rooms": []`, or counts of 0. Its heating falls
   from 9,575.10 to 0.00, and st. tv.'s rises from 7,767.65 to 12,403.93.
5. **These slips also move money with no warning.** The first two are in st. tv. of
   examples/building.json, and the owner has confirmed the first.
   - A meter from `1.212` to `1.243`, meant as 31 m³, pays 4.55 for hot water, where 30.75 m³ pay 3,135.72.
   - Device 1011 listed again with a zero-width space in its number is billed twice, so heating is
     9,972.52 in place of 7,767.65.
   - In examples/moves.json, replace st. tv.'s meter with `{ "start": 212.4, "end": 222.4 }` and
     `{ "start": 0, "end": 20.75, "at_moves": [2.5] }`. Holm shares the old meter, which has no
     `at_moves`, and pays 2,379.56 in place of 1,739.72. It's marked as an estimate.

The owner has already confirmed two more, and both behave as README.md says: an apartment billed on
estimates alone, and a hot water estimate that rests on one neighbor and shows that neighbor's reading.

# Notes

## Rules that must always hold
1. The apartments' shares add up to the building's bill, to the øre, whichever devices or meters fail.
   A move changes no apartment's shares, and its households' shares add up to each of them to the øre.
2. My apartment pays its proportion of each part of the bill, to within an øre. After a move, I pay
   my proportion of each of its shares, to within an øre. Nobody's share is negative.
3. What I owe is my three shares less all that I paid in advance.
4. What my working devices and hot water meters measured is what my apartment is billed on, and an
   estimate never replaces or lowers it. In the same way, what was read when I moved in and out is my use.
5. Every estimate is marked as one, whether it's of heat, of hot water or of my part after a move.
6. If too much of the building is estimated, heating is divided by floor area. So is hot water, and
   each meets the limit separately.
7. If my device fails while any other works, it's estimated, within the range of the working ones. It's
   estimated from a group narrower than all rooms only if at least two of that group's devices counted
   something.
8. A radiator that has no reading because of no access is billed exactly as one that's listed as
   "failed". My page never says that a device which has a count counts as failed.
9. My page never shows another household's name or payments, or says that there was no access to a
   neighbor's apartment. Only the summary and that apartment's own pages say so.
10. A payment that's written 14.400 is never taken for 14.40.
11. If heating goes by units and readings leave an apartment with none, the summary asks for a check.
    So it does if hot water goes by m³ and they leave a household with none and no failed meter.

## Other rules
These are the ones that neither SPEC.md nor README.md gives.

### Reading a building
- A figure is never rounded as it's read, and a refusal names its field. Kroner, m² and percentages may
  have two decimal places and m³ three, and watts and counts are whole. None may be negative, and an
  area or a size can't be 0.
- An unknown or repeated field is refused. A `null` doesn't stand for a field that's left out, and nor
  does an empty `households` or `at_moves`.
- Names of apartments, households and devices are compared without regard to case or spaces around
  them. Any other difference counts.
- A building without moves may give its dates and degree days. They're checked, and change no output.

### Dividing the bill
- An apartment may have an empty list of meters or radiators, and then counts as having used none.
- A count of 0 is a working device's reading, even where there was no access, and it stays in the totals
  that an estimate is made from. A device that counted more has counted something, even if its units
  round to 0.
- Degree days are shown to the nearest hundredth, but divided by unrounded.

### The pages and the summary
- If the whole building measured no heat, or no hot water, the summary says so and has no "Check" line
  for it.
- An apartment with 0 units gets its check even if those units are an estimate.
- An apartment with `no_access` gets its note and its check even if it has no radiators. Its pages say
  "no access" of each radiator that has no count, even one that's listed as "failed".
- When heating is divided by floor area, a page still lists its readings and estimates.
- If too many meters failed and there's also no apartment to estimate from, the reason that's given
  for dividing by floor area is that too many failed.
- If a failed device or meter can't be estimated, its page says so, and it has no row among a
  household's parts.
- A meter's number on a household's page is its place in `hot_water_meters`, failed ones included.
- The pages are in English, with amounts written as 1,234.50.

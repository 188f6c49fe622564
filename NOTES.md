# Notes

## Open questions about the spec
1. **Should the summary ask for a check if the whole building measured no heat, or no hot water?** That
   part then goes by floor area, so nobody gets it free. The summary says that none was measured, but has
   no "Check" line, since the owner asked for those when it goes by units or m³.

## Rules that must always hold
1. The households' shares add up to the building's bill, to the øre, whichever devices or meters fail.
2. If my device works, my apartment is billed on its reading, and never on an estimate.
3. Every estimate, of heat or of hot water, is marked as one.
4. If too much of the building is estimated, heating is divided by floor area. So is hot water, and
   each meets the limit separately.
5. My apartment pays its proportion of each part of the bill, to within an øre. After a move, I pay
   my proportion of each of its shares, to within an øre. Nobody's share is negative.
6. What I owe is my three shares less all that I paid in advance.
7. If my device fails while any other works, it's estimated, within the range of the working ones.
8. My device is estimated from a group narrower than all rooms only if at least two of that group's
   devices counted something.
9. What my working hot water meters measured is never replaced or lowered by an estimate.
10. A move changes no apartment's shares, and its households' shares add up to each of them to the øre.
11. What was read when I moved in and out is my use, never an estimate, and every estimated part is
    marked.
12. My page never shows another household's name or payments.
13. A radiator that has no reading because of no access is billed exactly as one that's listed as
    "failed".
14. Only the summary and my own page say that there was no access to my apartment. A neighbor's page
    never does.
15. A payment that's written 14.400 is never taken for 14.40.
16. If heating goes by units and readings leave an apartment with none, the summary asks for a check.
    So it does if hot water goes by m³ and they leave a household with none and no failed meter.
17. My page never says that a device which has a count counts as failed.

## Other rules
The owner has confirmed these:
- Too much is more than 25%, unless the building sets its own limit: of the radiator watts for
  heating, and of the floor area for hot water. Exactly the limit isn't too much.
- The limit is for the whole building, so one household can be billed on estimates alone.
- A room's discount is 5% for each outside wall, unless the building sets its own figure. A single
  room can't be given its own.
- Comparable rooms are those of the same kind with as many outside walls, then those of the same
  kind, and last all rooms, whatever they counted. A group's devices that counted 0 stay in its totals.
- The association gives the fixed and hot water percentages. They aren't checked against Danish law.
- An apartment with failed meters gets one estimate: the m³ for each m² of the apartments that list
  meters, none of them failed, times its own area, less what it measured, and never below 0. With no
  such apartment, hot water is divided by floor area.
- A hot water estimate may rest on one apartment, even one that's empty or whose meter is stuck.
- When hot water goes by m³, the summary asks for a check of each apartment that measured none and
  has no failed meter. If such an apartment measured some, it asks about each of its households with
  0 m³, even an empty spell. That changes no amount, and no household's page has it.
- When heating goes by units, it asks for a check of each apartment with 0 units, even if that's an
  estimate. After a move that's still the whole apartment, since a summer stay may use no heat.
- The summary's checks are in this order: hot water, heat, no access. Each kind follows the building's
  order, and then the households'.
- A replaced radiator device is listed once, with its two counts added up by hand.
- An estimate shows the totals behind it, even if those reveal a single neighbor's reading.
- Kroner, m² and percentages with three decimal places are refused even if the last is 0, since in
  Danish 14.400 means 14,400. That holds however a caller reads them, and the refusal names the field.
- A meter's reading of `1.234` is 1.234 m³, and never the Danish for 1,234.
- After a move, the fixed share goes by days, hot water by each household's m³ and heating by its
  units. A share that came from floor area goes by days for hot water, and by degree days for heating.
- Households with no reading between them divide a meter's m³ by days and a radiator's units by
  degree days, or by days if they have none. Each part is an estimate, even if it's 0, but doesn't
  count toward the limit.
- A device or meter that failed after a move is estimated for the whole period, and all share that.
- A building without moves may give its dates and degree days. They're checked, and change no output.
- In an apartment with `no_access`, a radiator with no count says "no access" on its pages, even if
  it's listed as "failed". One that has a count is billed on it, and the building isn't refused.
- Its pages say that its devices count as failed if none has a count, that some do if only some have
  one, and nothing if all have one. The summary asks for a check, however heating is divided: of the
  counts if there are any, since they may be last year's, and otherwise of the missed visit.
- `at_moves` on a radiator with no reading is refused, as on a failed one. So a household that left
  earlier shares the estimate.

These were chosen here:
- A building is refused if it has no apartments, lists an apartment or a device twice, gives a room
  a discount of 100% or more, or has figures too large to add up in 64 bits, estimates included.
- Names of apartments, households and devices are compared without regard to case or spaces around
  them. Any other difference counts, even an invisible character. A device's number has to be unique
  in the whole building.
- A figure is never rounded as it's read. Kroner, m² and percentages may have two decimal places and
  m³ three, and watts and counts are whole. None may be negative, and an area or a size can't be 0.
- An unknown or repeated field is refused, and so is a missing reading, except a radiator's in an
  apartment with `no_access`. It isn't taken for a failed device or meter.
- An apartment with `no_access` gets its note and its check even if it has no radiators. A count of 0
  is a count there too.
- A count of 0 is a working device's reading. A device that counted more has counted something, even
  if its units round to 0.
- An apartment may have an empty list of meters or radiators, and then counts as having used none.
- When heating is divided by floor area, a statement still lists its readings and estimates.
- If too many meters failed and there's also no apartment to estimate from, the reason that's given
  for dividing by floor area is that too many failed.
- With no apartment to estimate from, a failed meter gets no estimate, and its page says so.
- A `null` doesn't stand for a field that's left out, and nor does an empty `households` or `at_moves`.
- A meter's number on a household's page is its place in `hot_water_meters`, failed ones included.
- A failed device or meter that can't be estimated has no row among a household's parts. The rest of
  the page says that it failed.
- Degree days are shown to the nearest hundredth, but divided by unrounded.
- Statements are in English, with amounts written as 1,234.50.

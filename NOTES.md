# Notes

## Open questions about the spec
SPEC.md gives no figures and no formulas. These are the choices made, for the owner to confirm.

1. **How much estimating is too much?** More than 25% of the building's radiator size, in watts. A
   building can set its own limit. Exactly the limit isn't too much.
2. **How large is the discount for an exposed room?** 5% for each outside wall, unless the building
   sets its own figure. A surveyor's figure for a single room can't be given.
3. **Which rooms are comparable?** Those of the same kind with as many outside walls. If none has a
   working device, those of the same kind, and failing that all rooms. The last aren't really
   comparable, but the alternative is to throw away every reading for the sake of one odd room.
4. **How is the bill divided into fixed, hot water and heating?** By two percentages that the
   association has to give. They aren't checked against Danish law.
5. **Can a hot water meter fail?** The spec only estimates radiator devices, so every hot water
   meter needs its readings. A stuck meter, or an empty list of meters, counts as no hot water. That
   household pays nothing for it, the neighbors pay instead, and no page warns of it. The alternative
   is to estimate it, or to refuse a building where only some apartments have meters.
6. **What if a household moves during the period?** It isn't handled: one apartment, one statement.
   Listing the apartment under two names would count its floor area twice.
7. **Should an estimate have a floor?** It has none. If the only comparable room counted 0, as in an
   empty apartment, a failed device is estimated at 0 however much the other rooms used. In
   examples/building.json, if device 1114 fails, it's estimated at 0 and its household saves 1,252 kr.
   The alternative is to need several working devices in a group, or else use the next wider one.
8. **Should there be a limit for each household?** The limit is for the whole building. In a large
   one, a household whose devices all fail is billed like its neighbors, whatever it used. The
   alternative is to bill that household's heating by floor area.
9. **What if a radiator's device is replaced during the period?** Its two counts have to be added up
   by hand. Listed as two, like a hot water meter, the radiator's watts count twice, which lowers the
   estimates that are made from it. The alternative is a list of readings for each radiator.
10. **May a page reveal a neighbor's reading?** It names no other apartment, but an estimate shows the
    total of the devices behind it, even if that is a single neighbor's. The alternative is to hide
    the total for small groups, and then the household can't check its estimate.
11. **Will a meter's reading be written with a thousands point?** `1.234` is taken as 1.234 m³, and
    can't be told from the Danish for 1,234. The alternative is to give readings in whole liters.

## Rules that must always hold
1. The households' shares add up to the building's bill, to the øre.
2. If my device works, I'm billed on its reading, and never on an estimate.
3. Every estimate is marked as one.
4. If too much of the building is estimated, heating is divided by floor area.
5. I pay my proportion of each part of the bill, to within an øre, and nobody's share is negative.
6. What I owe is my three shares less all that I paid in advance.
7. If my device fails while any other works, it's estimated, within the range of the working ones.

## Other rules
- A building is refused if it has no apartments, lists an apartment or a device twice, gives a room
  a discount of 100% or more, or has figures too large to add up in 64 bits.
- Names of apartments and devices are compared without regard to case or spaces around them. Any
  other difference counts, even an invisible character. A device's number has to be unique in the
  whole building.
- A figure is never rounded as it's read. Kroner, m² and percentages may have two decimal places and
  m³ three, and watts and counts are whole. None may be negative, and an area or a size can't be 0.
- Kroner, m² and percentages with three decimal places are refused even if the last is 0, since in
  Danish 14.400 means 14,400.
- An unknown or repeated field is refused, and so is a missing reading. It isn't taken for a failed device.
- A count of 0 is a working device's reading.
- An apartment may have an empty list of meters or radiators, and then counts as having used none.
- When heating is divided by floor area, a statement still lists its readings and estimates.
- Statements are in English, with amounts written as 1,234.50.

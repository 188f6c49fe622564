# Notes

## Open questions about the spec
SPEC.md gives no figures and no formulas. These are the choices made, for the owner to confirm.

1. **How much estimating is too much?** More than 25% of the building's radiator size, in watts. A
   building can set its own limit. Exactly the limit isn't too much.
2. **How large is the discount for an exposed room?** 5% for each outside wall, unless the building
   sets its own figure. A surveyor's figure for a single room can't be given.
3. **Which rooms are comparable?** Those of the same kind with as many outside walls. If none has a
   working device, those of the same kind, and failing that all rooms. The last aren't really
   comparable, but the alternative is to throw away every reading for the sake of one odd room.
4. **How is the bill divided into fixed, hot water and heating?** By two percentages that the
   association has to give. They aren't checked against Danish law.
5. **Can a hot water meter fail?** The spec only estimates radiator devices, so every hot water
   meter needs its readings.
6. **What if a household moves during the period?** It isn't handled: one apartment, one statement.
7. **Should an estimate have a floor?** It has none. If the only comparable room counted 0, as in an
   empty apartment, a failed device is estimated at 0 however much the other rooms used.

## Rules that must always hold
1. The households' shares add up to the building's bill, to the øre.
2. If my device works, I'm billed on its reading, and never on an estimate.
3. Every estimate is marked as one.
4. If too much of the building is estimated, heating is divided by floor area.
5. I pay my proportion of each part of the bill, to within an øre, and nobody's share is negative.
6. What I owe is my three shares less all that I paid in advance.
7. If my device fails while any other works, it's estimated, within the range of the working ones.

## Other rules
- A building is refused if it has no apartments, lists an apartment or a device twice, gives a room
  a discount of 100% or more, or has figures too large to add up in 64 bits.
- Names of apartments and devices are compared without regard to case or spaces around them. A
  device's number has to be unique in the whole building.
- A figure is never rounded as it's read. Kroner, m² and percentages may have two decimal places and
  m³ three, and watts and counts are whole. None may be negative, and an area or a size can't be 0.
- Kroner, m² and percentages with three decimal places are refused even if the last is 0, since in
  Danish 14.400 means 14,400.
- An unknown or repeated field is refused, and so is a missing reading. It isn't taken for a failed device.
- A count of 0 is a working device's reading.
- An apartment may have an empty list of meters or radiators, and then counts as having used none.
- When heating is divided by floor area, a statement still lists its readings and estimates.
- A household's page names no other apartment, but an estimate shows the total of the devices behind
  it, even if that is a single neighbor's.
- Statements are in English, with amounts written as 1,234.50.

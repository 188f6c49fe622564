# Notes

## Open questions about the spec
SPEC.md gives no figures and no formulas. These are the choices made, for the owner to confirm.

1. **How much estimating is too much?** More than 25% of the building's radiator size, in watts. A
   building can set its own limit. Exactly the limit isn't too much.
2. **How large is the discount for an exposed room?** 5% for each outside wall, unless the building
   sets its own figure. A surveyor's figure for a single room can't be given.
3. **Which rooms are comparable?** Those of the same kind with as many outside walls. If none has a
   working device, those of the same kind, and failing that all rooms. The last aren't really
   comparable, but the alternative is to throw away every reading for the sake of one odd room.
4. **How is the bill divided into fixed, hot water and heating?** By two percentages that the
   association has to give. They aren't checked against Danish law.
5. **Can a hot water meter fail?** The spec only estimates radiator devices, so every hot water
   meter needs its readings.
6. **What if a household moves during the period?** It isn't handled: one apartment, one statement.

## Rules that must always hold
1. The households' shares add up to the building's bill, to the øre.
2. If my device works, I'm billed on its reading, and never on an estimate.
3. Every estimate is marked as one.
4. If too much of the building is estimated, heating is divided by floor area.
5. I pay my proportion of each part of the bill, to within an øre, and nobody's share is negative.
6. What I owe is my three shares less all that I paid in advance.

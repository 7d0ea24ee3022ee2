# Notes

## Open questions about the spec
1. **Do slots on different degrees clash?** Degrees are usually separate fibres, which may reuse a frequency. But the spec reports any two slots whose guarded intervals overlap, so all the slots in the checked value are compared. To allow reuse, check each degree by itself. But that leaves out a guard that's kept on the node, so slots that are too close for it come back clean. A mark for "a fibre of its own" would serve both.
2. **Does a guard go on each side of a slot, and can neighbours share one?** It's added in full on each side, and isn't shared. So two neighbours need the sum of their guards between them.
3. **Does a channel's own guard add to its band's?** It replaces it, so a channel whose guard is 0 has none.
4. **What about a negative width or guard, or a centre with no width?** By the spec's three rules alone, a width of -12,500 is fine. But each of these can hide a real overlap, so each is reported, as a separate kind of problem.
5. **Is a width or a centre of 0 a mistake?** It's often a field that nobody filled in. But both meet the spec's rules, so neither is reported, and a channel with no guard and a width of 0 is clean even in the middle of another. They could be reported as negative values are.

## Rules that must always hold
1. A centre is reported off-grid exactly when its offset from 193.1 THz isn't divisible by 6,250 MHz.
2. A width is reported as a bad multiple exactly when it isn't divisible by 12,500 MHz.
3. Two slots are reported as overlapping exactly when their guarded intervals share more than a boundary point.
4. Each overlapping pair is reported once, and so is every other problem.
5. Every reported path names a field that exists in the checked value, and comes with that field's value. No two fields have the same path.
6. A marked field is never passed over in silence. Unless the operator skips the field that it's in, it's checked, or the plan's type is refused when the program is built.
7. A plan with no problems never has two channels on the same spectrum.

## Other rules
- Problems come in this order: off-grid centres, bad widths, centres with no width, negative fields, and then overlaps from the low end of the spectrum up. An overlap names first the slot that's earlier in the plan.
- Within a kind, centres are in the plan's order. So are widths and guards, except that a record's own come after those of the records inside it, and negative widths come before negative guards. Overlaps go by the slot whose guarded interval starts lower, and then by the other. Slots that start together go by the plan's order.
- A width or a guard that several slots share is reported once, and is checked even if no slot uses it.
- A slot whose centre or width is reported still takes part in overlaps, with the values as written.
- A width of 0 is a whole multiple. A guarded interval that's a single point, or that negative values turn inside out, overlaps nothing.
- A guard needn't be a multiple of anything, and a centre needn't be in any optical band.
- An optional that's none counts as absent, so a width or a guard further out applies. A guard of 0 doesn't.
- A path starts inside the checked value. It has `.name` for a field or a variant's case, `.0` for an unnamed part of a tuple or of a case with several values, `[2]` for a position in a collection (a Set's too), and `["east"]` for a Map's key, as that key prints. Optionals and wrappers add nothing.
- If two of a Map's keys print alike, or one prints as another followed by `]`, every key of that Map gets its position too, counted from 0, as in `[#2: shelf 1]`.
- A Map's keys have to be printable, and can't have marked fields. A key of another package's type with private fields, such as a `time.Timestamp`, has to go in a record of the operator's own that skips it. A mark on a Map is for its values.
- A marked case has to hold exactly one value. In a variant that holds centres, a case with none can't have a width or a guard.

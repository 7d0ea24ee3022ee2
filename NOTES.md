# Notes

## Open questions about the spec
1. **Do slots on different degrees clash?** Degrees are usually separate fibres, which may reuse a frequency. But the spec reports any two slots whose guarded intervals overlap, so all the slots in the checked value are compared. To allow reuse, check each degree by itself.
2. **Does a guard go on each side of a slot, and can neighbours share one?** It's added in full on each side, and isn't shared. So two neighbours need the sum of their guards between them.
3. **Does a channel's own guard add to its band's?** It replaces it.
4. **What about a negative width or guard, or a centre with no width?** By the spec's three rules alone, a width of -12,500 is fine. But each of these can hide a real overlap, so each is reported, as a separate kind of problem.

## Rules that must always hold
1. A centre is reported off-grid exactly when its offset from 193.1 THz isn't divisible by 6,250 MHz.
2. A width is reported as a bad multiple exactly when it isn't divisible by 12,500 MHz.
3. Two slots are reported as overlapping exactly when their guarded intervals share more than a boundary point.
4. Each overlapping pair is reported once.
5. Every reported path names a field that exists in the checked value, and comes with that field's value.
6. A marked field is never passed over in silence. It's checked, or the plan's type is refused when the program is built.
7. A plan with no problems never has two channels on the same spectrum.

# Notes

## Open questions about the spec
- Should a width or a guard be stranded if the absent centre is marked one level further in? Say that `optics` has a `slot` and a `monitor` that's none, but the monitor is a record or a variant with its own `centre` mark. Then `optics` has no field marked `centre`, so rule 18 doesn't report the slot, and the default still takes its place behind a clean report. It's left so, since an empty band has the same shape and has to stay clean.

## Rules that must always hold
1. A centre is reported off-grid exactly when its offset from 193.1 THz isn't divisible by 6,250 MHz.
2. A width is reported as a bad multiple exactly when it isn't divisible by 12,500 MHz.
3. Two slots are reported as overlapping exactly when they aren't apart and their guarded intervals share more than a boundary point. They're apart if each is inside a fibre that the other isn't in, or if each is on at least one link and they have no link in common.
4. Each overlapping pair is reported once, however many links it shares, and so is every other problem.
5. Every reported path names a field that exists in the checked value, and comes with that field's value. No two fields have the same path. The default width is reported with no path: its `path` is empty, which no field's is.
6. A marked field is never passed over in silence. Unless the operator skips the field that it's in, it's checked, or the plan's type is refused when the program is built.
7. In a plan with no problems, every channel has a centre from 100 to 400 THz and a width above 0, no link's name is blank or padded, no width or guard is stranded, and no two channels are on the same spectrum unless they're apart.
8. A field is reported as zero exactly when it's a centre or a width that holds 0, and only once. So is a default width of 0.
9. A link's name is reported as blank exactly when it's empty or all white space, used or not. It names no link.
10. The marks `fibres` and `link` affect only overlaps, and blank and padded names. In a plan with neither, all the slots are compared.
11. The default width goes to just the centres that get no width from the plan. A width that's written there always wins, even a 0.
12. A centre that takes the default width overlaps just the slots that it would if that width were written on it.
13. The default width is optional, and a check that's given none assumes none.
14. A link's name is reported as padded exactly when it isn't blank, but begins or ends with white space, used or not. It still names a link, as written.
15. A centre is reported as out of range exactly when it isn't 0, and is below 100,000,000 or above 400,000,000 MHz. It's still checked against the grid and for overlaps, as written.
16. `fibres` is refused when the program is built, unless an item's type can hold two or more centres at once.
17. `link` is refused on any Map when the program is built, even one inside an optional, a wrapper or a collection.
18. A width is reported as stranded exactly when all of these hold, and so is a guard. It isn't applied.
    - The record that keeps it has a field marked `centre`, but holds no centre at any depth.
    - Some record around that one holds a centre, and no collection lies between it and the nearest such record.
    - Some centre in that nearest record gets no width from that record or from one inside it. A width from further out, or the default, doesn't count.
19. Padded names, centres out of range and stranded fields are reported beside the other kinds of problem, and change none of them.
20. A default width that's 0, negative or no whole multiple is reported once, even if no centre takes it. The check still goes on with it.

## Other rules
- Every item of a collection that's marked `fibres` is a fibre of its own, even if another item, or another collection's, has the same name or key.
- For `fibres`, an item's room goes by its type's shape, and a `where` plays no part. A record's fields add up, a variant has its fullest case's, an array goes by its size, and any other collection can hold two.
- `link` may go on a collection of collections of names, such as a list of routes. The slot is on every link in it.
- A hop that can hold a centre, such as one with an optional regenerator, keeps its link for its own centres, even if it has none. Its service isn't on that link.
- A link's name may be a Text, a Str, an integer of any size or an index type. A wrapper's own way of printing plays no part, and a negative number keeps its sign.
- White space is Unicode's, and the zero-width characters U+200B to U+200D, U+2060 and U+FEFF. A name that isn't blank is never trimmed, so "A-B " isn't "A-B".
- An overlap's shared links go by where each is first written for its first slot. So a span's link comes after a service's route if its field does.
- A guard is added in full on each side, and neighbours don't share one. So two neighbours need the sum of their guards between them.
- The nearest width or guard replaces those further out, even if it's 0. So a channel whose guard is 0 has none, and one whose width is 0 is reported as a zero, and not as having no width.
- A negative width or guard, a centre with no width, and a centre or a width of 0 can each hide a real overlap, so each is reported, as its own kind of problem. A guard of 0 is fine.
- Problems come in this order: off-grid centres, bad widths, centres with no width, negative fields, zeros, blank links, padded links, centres out of range, stranded fields, and then overlaps from the low end of the spectrum up. An overlap names first the slot that's earlier in the plan.
- Within a kind, centres and links are in the plan's order. So are widths and guards, except that a record's own come after those of the records inside it, negative or stranded widths come before such guards, and centres of 0 come before widths of 0. The default width comes after the plan's own widths. Overlaps go by the slot whose guarded interval starts lower, and then by the other. Slots that start together go by the plan's order.
- A width or a guard that several slots share is reported once, and is checked even if no slot uses it.
- For stranded fields, a tuple or a variant's case is a record, and an optional or a wrapper isn't a collection. A marked field counts only in the record that declares it, so a record that holds a variant with a case marked `centre` has no such field.
- A stranded width or guard is checked like any other too, so it may also be reported as negative. A guard of 0 can be stranded.
- A slot whose centre or width is reported still takes part in overlaps, with the values as written.
- A centre of 0 is on the grid, and a width of 0 is a whole multiple. A guarded interval that's a single point, or that negative values turn inside out, overlaps nothing.
- A guard needn't be a multiple of anything.
- An optional that's none counts as absent, so it isn't a zero or a blank link, and a width or a guard further out applies, or else the default width.
- A path starts inside the checked value. It has `.name` for a field or a variant's case, `.0` for an unnamed part of a tuple or of a case with several values, `[2]` for a position in a collection (a Set's too), and `["east"]` for a Map's key, as that key prints. Optionals and wrappers add nothing.
- If two of a Map's keys print alike, or one prints as another followed by `]`, every key of that Map gets its position too, counted from 0, as in `[#2: shelf 1]`.
- A Map's keys have to be printable, and can't have marked fields. A key of another package's type with private fields, such as a `time.Timestamp`, has to go in a record of the operator's own that skips it. `centre` or `fibres` on a Map is for its values.
- A marked case has to hold exactly one value. In a variant that holds centres, a case with none can't have a width, a guard or a link.

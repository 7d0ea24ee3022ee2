# Notes

## Rules that must always hold
1. A centre is reported off-grid exactly when its offset from 193.1 THz isn't divisible by 6,250 MHz.
2. A width is reported as a bad multiple exactly when it isn't divisible by 12,500 MHz.
3. Two slots are reported as overlapping exactly when they aren't apart and their guarded intervals share more than a boundary point. They're apart if each is inside a fibre that the other isn't in, or if each is on at least one link and they have no link in common. This goes by the values as written, even those that are reported.
4. A centre or a width is reported as zero exactly when it holds 0. Any other centre is reported as out of range exactly when it's below 100,000,000 or above 400,000,000 MHz.
5. A link's name, used or not, is reported as blank exactly when it's empty or all white space, and then it names no link. Any other name is a link as written, and is reported as padded exactly when it begins or ends with white space.
6. A width is reported as stranded exactly when all of these hold, and so is a guard. It isn't applied.
    - The record that keeps it has a field of its own marked `centre`, but holds no centre at any depth.
    - Some record around that one holds a centre, and no collection lies between it and the nearest such record.
    - Some centre in that nearest record gets no width from that record or from one inside it. A width from further out, or the default, doesn't count.
7. A default width, if one is given, goes to just the centres that get no width from the plan, not even a 0. They overlap as if it were written on them. It's checked like any width, even if no centre takes it.
8. Each problem is reported once, however many slots share its field, and however many links its slots share.
9. Every reported path names a field that exists in the checked value, and comes with that field's value. No two fields have the same path. Only the default width has an empty one.
10. A marked field is never passed over in silence. Unless the operator skips the field that it's in, it's checked, even if no slot uses it, or the plan's type is refused when the program is built.
11. `fibres` is refused unless an item's type can hold two or more centres at once. `link` is refused on any Map, even one inside an optional, a wrapper or a collection.
12. In a plan with no problems, every channel has a centre from 100 to 400 THz and a width above 0, no link's name is blank or padded, no width or guard is stranded, and no two channels are on the same spectrum unless they're apart.

## Other rules
- Within a kind of problem, centres and links are in the plan's order. So are widths and guards, except that a record's own come after those of the records inside it, negative or stranded widths come before such guards, and centres of 0 come before widths of 0. The default width comes after the plan's own widths.
- Overlaps that have the same lower slot go by where the other's guarded interval starts. Slots that start together go by the plan's order.
- An overlap's shared links go by where each is first written for its first slot. So a span's link comes after a service's route if its field does.
- A guarded interval that's a single point, or that negative values turn inside out, overlaps nothing.
- For `fibres`, an item's room for centres goes by its type's shape. A record's fields add up, a variant has its fullest case's, an array goes by its size, and any other collection can hold two.
- A link's name may be a Text, a Str, an integer of any size or an index type. A wrapper's own way of printing plays no part, and a negative number keeps its sign.
- A path starts inside the checked value. It has `.name` for a field or a variant's case, `.0` for an unnamed part of a tuple or of a case with several values, `[2]` for a position in a collection (a Set's too), and `["east"]` for a Map's key, as that key prints. Optionals and wrappers add nothing.
- If two of a Map's keys print alike, or one prints as another followed by `]`, every key of that Map gets its position too, counted from 0, as in `[#2: shelf 1]`.
- A Map's key of another package's type with private fields, such as a `time.Timestamp`, has to go in a record of the operator's own that skips it.

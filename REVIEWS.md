# Reviews

## 2027-01-07, at 6b37430
**No bug found.**

### What I tried
All of it was from a separate project that had added the package.
- 10,000 random plans, against a model written in Python from README.md and NOTES.md. They nest fibres, links, hops, settings and guards, and have ties, blanks, zeros and negatives, with and without a default width. All the reports matched, word for word and in order.
- Types that might hide a mark: two with one name in different modules, generic, refined and distinct ones, 20 levels of wrapping, 300 records that hold each other, and a variant of 1,000 cases. Every centre was found. Private fields, a Heap, and marks on a wrapper, a table's column or a case's named value stop the build.
- Maps after removals, and keys that are empty, long, tuples or lists, or that hold brackets or line breaks.
- Defaults of 0, 1, 50, -12,500 and the largest and smallest Int, with centres at those extremes, and with an empty plan.
- Sizes, with a default: a million slots took 0.3 s, 10,000 fibres of 96 channels 0.8 s, and 200,000 services 0.6 s. So did those services when all were on one frequency. Routes of 200 links, and 10,000 widths of 0 beside the fibres, took 2 s at most.
- README.md's three examples print what it shows.

### For the owner to decide
These follow the rules as written, so they aren't bugs. But each could hurt a user, and the first five give an empty report for channels that clash. Frequencies are in MHz.

1. **A default can silently stand in for a width that's written beside the centre.** A channel has a centre and `optics: Optics`. `Optics` has a `slot` marked `:width`, and a `monitor: Int?` marked `:centre` that's none. Two such channels are at 193,100,000 and 193,150,000, each with a slot of 100,000, so they share 50 GHz. With no default, both are reported as having no width. With a default of 50,000, the report is empty. A record that can hold a centre keeps its width even when it has none, as a hop keeps its link. Should a width that applies to no centre be reported when a centre beside it takes the default?
2. **A guard is lost in the same way, with or without a default.** A band's `settings` have a guard of 6,250 and a `pilot: Int?`, marked `:centre`, that's none. The band's channels are (193,100,000, 50,000) and (193,150,000, 50,000). The report is empty, though they overlap once that guard is added.
3. **A hop with an optional regenerator keeps its link.** You've settled this one. Two services at 193,100,000, on their own access links "x" and "y", each have such a hop on "A-B", and the report is empty. It's still empty if the name is moved to a record inside the hop. If the services have no link of their own, they're reported as overlapping even when their hops differ.
4. **A name that only looks the same, or only looks blank, is another link.** Two services at 193,100,000 get an empty report when one is on "A-B" and the other is on "A-B ", on "A-B" with a carriage return from a CSV file, or on a lone U+200E. Should a name with white space at either end be reported?
5. **A blank cell that's loaded as 0 is only caught in a centre or a width.** Two services at 193,100,000 on links 0 and 7 get an empty report. So do two touching channels with guards of 0, in a band whose guard is 6,250.
6. **With a default, rows with no frequency all overlap each other.** 4,000 channels with a centre of 0 and no width give 8,000 problems with no default. With one, they give 8,002,000 and take 2.2 GB. That grows with the square, so 15,000 such rows would need about 30 GB. Should a centre of 0, which is reported already, be left out of overlaps?

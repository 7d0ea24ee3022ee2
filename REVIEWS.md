# Reviews

## 2027-01-07, at 6b37430
**No bug found.**

### What I tried
All of it was from a separate project that had added the package.
- 10,000 random plans, against a model written in Python from README.md and NOTES.md. They nest fibres, links, hops, settings and guards, and have ties, blanks, zeros and negatives, with and without a default width. All the reports matched, word for word and in order.
- Types that might hide a mark: two with one name in different modules, generic, refined and distinct ones, 20 levels of wrapping, 300 records that hold each other, and a variant of 1,000 cases. Every centre was found. Private fields, a Heap, and marks on a wrapper, a table's column or a case's named value stop the build.
- Maps after removals, and keys that are empty, long, tuples or lists, or that hold brackets or line breaks.
- Defaults of 0, 1, 50, -12,500 and the largest and smallest Int, with centres at those extremes, and with an empty plan.
- Sizes, with a default: a million slots took 0.3 s, 10,000 fibres of 96 channels 0.8 s, and 200,000 services 0.6 s. So did those services when all were on one frequency. Routes of 200 links, and 10,000 widths of 0 beside the fibres, took 2 s at most.
- README.md's three examples print what it shows.

### For the owner to decide
These follow the rules as written, so they aren't bugs. But each could hurt a user, and the first five give an empty report for channels that clash. Frequencies are in MHz.

1. **A default can silently stand in for a width that's written beside the centre.** A channel has a centre and `optics: Optics`. `Optics` has a `slot` marked `:width`, and a `monitor: Int?` marked `:centre` that's none. Two such channels are at 193,100,000 and 193,150,000, each with a slot of 100,000, so they share 50 GHz. With no default, both are reported as having no width. With a default of 50,000, the report is empty. A record that can hold a centre keeps its width even when it has none, as a hop keeps its link. Should a width that applies to no centre be reported when a centre beside it takes the default?
2. **A guard is lost in the same way, with or without a default.** A band's `settings` have a guard of 6,250 and a `pilot: Int?`, marked `:centre`, that's none. The band's channels are (193,100,000, 50,000) and (193,150,000, 50,000). The report is empty, though they overlap once that guard is added.
3. **A hop with an optional regenerator keeps its link.** You've settled this one. Two services at 193,100,000, on their own access links "x" and "y", each have such a hop on "A-B", and the report is empty. It's still empty if the name is moved to a record inside the hop. If the services have no link of their own, they're reported as overlapping even when their hops differ.
4. **A name that only looks the same, or only looks blank, is another link.** Two services at 193,100,000 get an empty report when one is on "A-B" and the other is on "A-B ", on "A-B" with a carriage return from a CSV file, or on a lone U+200E. Should a name with white space at either end be reported?
5. **A blank cell that's loaded as 0 is only caught in a centre or a width.** Two services at 193,100,000 on links 0 and 7 get an empty report. So do two touching channels with guards of 0, in a band whose guard is 6,250.
6. **With a default, rows with no frequency all overlap each other.** 4,000 channels with a centre of 0 and no width give 8,000 problems with no default. With one, they give 8,002,000 and take 2.2 GB. That grows with the square, so 15,000 such rows would need about 30 GB. Should a centre of 0, which is reported already, be left out of overlaps?

## 2027-01-07, at 38e0bbb
**No bug found.**

### What I tried
The last review varied the values in a plan, so this one varied the types and the callers. All of it but the demo was from a separate project that had added the package.
- 3,000 random plan types, with five plans each, against a model written in Python from README.md and NOTES.md. They mix records, variants, tuples, generics, collections, wrappers and types that hold themselves, with all five marks. All 418,059 problems matched word for word, though I didn't compare their order. Another 480 types that the model says to refuse were all refused.
- Types from two packages with the same module and type name, where only one has a centre, bare and inside generics, tuples and Boxes. Also marks in another module, a mark on a generic field, empty arrays and optionals of optionals. Every centre was found. A field that's marked twice, or marked and skipped, and a mark on someone else's type, stop the build.
- Calls from before the default width, at 1d40c50 and now. `check` still builds when it's passed to `map` or stored as a function. A million slots, and 200,000 services, take the same time and memory as they did.
- Four tasks checking one shared plan at once, `stet release` and `stet prove deps` in a user's project, and the demo.
- Sizes: fibres nested 17 deep with 262,143 channels, Maps with a million keys, 200,000 fibres beside 200,000 services on one frequency, and 200,000 rows of which half are blank. Each took under a second. 20,000 channels that are each inside the one before took 1.1 s and 3.9 GB, in line with README.md's warning.

### For the owner to decide
These follow the rules as written, so they aren't bugs, and they're in addition to the six above. The first five give an empty report for a plan that's wrong. Frequencies are in MHz, and channels are 50,000 wide unless it says otherwise.

1. **A centre with an extra zero, a minus sign or the wrong unit is clean.** Channels at 193,100,000, 1,931,000,000 and -193,100,000 get an empty report, since ten times a centre on the grid is on the grid too. So do two that were loaded in kHz, as 193,100,000,000 and 193,125,000,000, with a default width of 50,000. Those are really 25 GHz apart. Should a centre that's far outside every optical band be reported, as a 0 is?
2. **A fibre that's listed twice is two fibres, even if both name the same link.** A list marked `:fibres` has two items, each with the name "A-B" marked `:link` and a channel at 193,100,000. The report is empty. Without the `:fibres` mark, it has their overlap on "A-B". Should separate fibres ever be able to say that they're the same one?
3. **`:fibres` on a list of single channels turns off their overlaps.** With `channels: List<Channel>` marked `:fibres`, two channels at 193,100,000 get an empty report. That's an easy slip for someone who means "these channels are a fibre". Should the mark be refused where an item can hold only one centre?
4. **A route that's kept as a Map is read by its values.** With `route: Map<Text, Int>` marked `:link`, from each link's name to its length or port, two services at 193,100,000 with `"A-B": 80` and `"A-B": 81` get an empty report. They're on the links "80" and "81". Only NOTES.md says that a mark on a Map is for its values.
5. **A placeholder or an unsplit route is a link of its own.** Two services at 193,100,000 get an empty report when one is on "A-B" and the other on "N/A", or one on "B-C" and the other on "A-B,B-C". A blank name is safer than a placeholder, since it's reported and sets nothing apart.
6. **A table of the network's links puts every service on all of them.** `Network { links: List<Hop>, services: List<Service> }` lists its 200 links with the same `Hop` type that routes use, whose name is marked `:link`. 761 services that don't clash then get 2,639 overlaps, and 5,000 get 127,712 and take 2 GB. With that table empty, the 5,000 get none. README.md gives the rule, but doesn't say to `skip` such a table.
7. **A link that's named by bytes is one link for each byte.** With `id: [u8; 4]` marked `:link`, services at 193,100,000 on 10.0.0.1 and 10.0.0.2 are reported as overlapping `on "10", "0"`.

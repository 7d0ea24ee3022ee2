# flexgrid

A Stet package that checks flexible-grid channel plans, in records of your own design. It reports each centre that misses the 6.25 GHz grid anchored at 193.1 THz, each width that isn't a multiple of 12.5 GHz, and each pair of slots that overlap once their guards are added. It also reports a centre or a width that was left at zero, a centre outside 100 to 400 THz, a link whose name is blank or has white space at an end, and a width or a guard that's stranded beside an absent centre. Separate fibres and links may reuse a frequency, so it can check a whole network. Channels that have no width can be given a default. Every report has the fields' paths and values.

Add it to your project with `stet add DIR optics/flexgrid`, where DIR is this folder. Then mark the fields that hold centres, widths and guards, in whole megahertz, and call `check`:

```stet
import optics/flexgrid { Plan, check }

data Channel { service: Text, frequency: Int, slot: Int }
Channel is Plan { frequency as :centre, slot as :width }

data Band { guard: Int, channels: List<Channel> }
Band is Plan { guard as :guard }

fn main() {
  band = Band {
    guard: 6_250,
    channels: [
      Channel { service: "bank", frequency: 193_100_000, slot: 50_000 },
      Channel { service: "campus", frequency: 193_150_000, slot: 50_000 },
      Channel { service: "video", frequency: 193_303_000, slot: 40_000 },
    ],
  }

  for problem in check(band) { Console.print("{problem}") }
}
```
```text
centre is off the 6.25 GHz grid: channels[2].frequency = 193303000 MHz
width isn't a multiple of 12.5 GHz: channels[2].slot = 40000 MHz
slots overlap: (channels[0].frequency = 193100000 MHz, channels[0].slot = 50000 MHz, guard = 6250 MHz) and (channels[1].frequency = 193150000 MHz, channels[1].slot = 50000 MHz, guard = 6250 MHz)
```

demo/main.stet checks three operators' plans. Build it with `stet build demo/main.stet -o tmp/demo`, and run `tmp/demo`.

## A default width
Channels from the fixed grid often record only a frequency. Give `check` a `default_width` in whole megahertz, and it's the width of each centre that gets none from its own record or from any record around it. It's an `Int?`, so it can come from your settings when the program runs.

```stet
import optics/flexgrid { Plan, check }

data Channel { frequency: Int }
Channel is Plan { frequency as :centre }

data Band { channels: List<Channel> }

fn main() {
  channels = [193_100_000, 193_150_000, 193_175_000].map(frequency => Channel { frequency })
  for problem in check(Band { channels }, default_width: 50_000) { Console.print("{problem}") }
}
```
```text
slots overlap: (channels[1].frequency = 193150000 MHz, default width 50000 MHz) and (channels[2].frequency = 193175000 MHz, default width 50000 MHz)
```

- **A centre's width in the plan always wins,** even a 0. So load a blank width as none if the default should apply. A width that doesn't reach its centre is replaced by the default. That's reported only if it's stranded, so see "How a plan is read".
- **A centre that takes the default is a slot like any other.** Guards, fibres and links apply to it. With no default, it's reported as `:no_width`.
- **The default is checked like any width,** even if no centre takes it. One that's 0, negative or not a multiple of 12.5 GHz is reported, as in `centre or width is zero: default width 0 MHz`.
- **It has no path,** since it isn't in the plan. In a problem it's a Field whose `path` is empty, so ask `field.is_default_width()` before you look one up.

## Reusing a frequency
Two more marks say which slots are on different glass. `:fibres` goes on a collection whose items are separate fibres, and `:link` on a field that names a link or a route:

```stet
import optics/flexgrid { Plan, check }

data Service { frequency: Int, slot: Int = 50_000, route: List<Text> }
Service is Plan { frequency as :centre, slot as :width, route as :link }

data Plane { services: List<Service> }

data Network { planes: List<Plane> }
Network is Plan { planes as :fibres }

fn main() {
  first = Service { frequency: 193_100_000, route: ["A-B", "B-C"] }
  second = Service { frequency: 193_100_000, route: ["C-D"] }
  third = Service { frequency: 193_100_000, route: ["B-C", "C-E"] }
  planes: List<Plane> = [Plane { services: [first, second] }, Plane { services: [first, third] }]
  for problem in check(Network { planes }) { Console.print("{problem}") }
}
```
```text
slots overlap: (planes[1].services[0].frequency = 193100000 MHz, planes[1].services[0].slot = 50000 MHz) and (planes[1].services[1].frequency = 193100000 MHz, planes[1].services[1].slot = 50000 MHz) on "B-C"
```

Two slots are **apart** if each is inside a fibre that the other isn't in, or if each is on at least one link and they have no link in common. All other slots are compared. So being outside every fibre, or on no link, never sets a slot apart.

- **`:fibres` goes on** a collection of parts that can each hold two or more centres at once. The collection may be optional or wrapped. Each item, or each value of a Map, is a fibre. In a collection of collections, that's the outer one's items. Fibres may nest, and widths and guards from further out still apply inside them.
- **`:fibres` is refused on a collection of single channels,** where it would turn off their overlaps. If they share a fibre, leave the mark out. If each has a fibre to itself, make each item a list of channels. This goes by the item's type, and ignores any `where`. So the same slip isn't caught if a channel could hold a second centre, such as an optional monitor or a list of carriers.
- **`:link` goes on** text or a whole number, which may be optional or wrapped, or on a collection of them, or a collection of such collections. A slot is on every link that's named by its own record or by any record around it, so a record may have a working route and a protection route. A record that can't hold centres, such as a hop, gives its links to the record around it, even from inside a collection.
- **`:link` is refused on a Map,** even one inside an optional, a wrapper or a collection, since its names could be its keys or its values. Mark a list of the names instead. Or leave the Map unmarked, and make its values hop records that mark their own names. A Map's keys never name links, and nothing warns you if you mark the wrong field of a hop, such as its port.
- **A hop that can hold a centre keeps its link, so its service isn't on that link.** That goes by the hop's type, so a hop with an optional regenerator keeps it even when there's no regenerator. This can hide an overlap between two services on that link. To put the service on it, name the link outside the hop too: in the service's own record, or in a part of the service that can't hold centres.
- **A misspelt link can hide an overlap.** Names match only when they're exactly equal, so "A-B", "a-b" and "B-A" are three links, and nothing warns you. A link that's missing from a route can hide one too. A number is the same name as its digits, and 0 is an ordinary number, so load a blank number as none.
- **A name with white space at an end is reported,** whether or not any slot is on it. It isn't trimmed, so "A-B " is still another link than "A-B", and their overlaps only show once you've mended it. White space is Unicode's, and the zero-width U+200B to U+200D, U+2060 and U+FEFF. Nothing warns of white space inside a name, or of other invisible characters, such as U+200E.

## Problems
`check` returns a `List<Problem>`. A `Field` has a `path` and its `mhz`. A `Slot` has the Fields `centre`, `width` and, if one applies, `guard`. Its `links` are the names of the links that it's on, as they're written in the plan. A `Link` has a `path` and its `name`. Each field has its own path, and the default width has none. If a Map's keys print alike, they get their positions too, as in `ports[#2: shelf 1].frequency`.

| Case | Meaning |
|-|-|
| `:off_grid(centre)` | The Field's offset from 193,100,000 MHz isn't divisible by 6,250. |
| `:bad_width(width)` | The Field isn't divisible by 12,500. |
| `:overlap(first, second)` | The two Slots aren't apart, and their guarded intervals share more than a boundary point. `first.links_shared_with(second)` returns the names that the message ends with. |
| `:no_width(centre)` | No width applies to this centre and no default was given, so it couldn't be checked for overlaps. |
| `:negative(field)` | A width or a guard is below zero, which could hide an overlap. |
| `:zero(field)` | A centre or a width is 0, as a blank cell often becomes, which hides the overlaps that its real value would show. |
| `:blank_link(link)` | The Link's name is empty or all white space, so it names no link. |
| `:padded_link(link)` | The Link's name isn't blank, but begins or ends with white space. |
| `:out_of_range(centre)` | A centre other than 0 is below 100,000,000 or above 400,000,000 MHz, as one with an extra zero, a minus sign or the wrong unit is. |
| `:stranded(field)` | A width or a guard is kept for a centre that's absent, while a centre beside it goes without. "How a plan is read" has the rule. |

An empty list promises that every channel has a centre from 100 to 400 THz that's on the grid, and a width above 0 that's a whole multiple. No link's name is blank, or has white space at an end. No width or guard is stranded. No two channels are on the same spectrum, even once their guards are added, unless they're apart. That goes by the fibres, the links and any default width as you wrote them, which it can't check against the real network.

A centre that's out of range is still checked against the grid and for overlaps, as written, so its real overlaps only show once you've mended it. A wrong centre that's in range and on the grid isn't caught, such as 139,100,000 for 193,100,000, even if it's outside every optical band. Widths and guards have no such range, so a guard that's written in gigahertz isn't caught either.

A guard of 0 isn't a problem, and it replaces any guard further out. So load a blank guard as none if the band's guard should apply.

## How a plan is read
- **Each centre is a slot.** It takes the width and the guard of the nearest record around it that has one. So a band's guard applies to all its channels, unless a channel has its own. A record that can't hold centres, such as a band's settings, gives its width or guard to the record around it.
- **A record that can hold a centre keeps its width and guard,** even if it holds none. So settings with an optional pilot centre give nothing to the channels beside them. That can hide an overlap, so a width is reported as **stranded** when all of these hold, and so is a guard. To mend it, move it out to the record that it's meant for, or remove it.
  - The record that keeps it has a field marked `:centre`, but holds no centre at any depth.
  - Some record around that one does hold a centre, and no collection lies between it and the nearest such record. A tuple or a variant's case counts as a record.
  - Some centre in that nearest record gets no width from that record or from one inside it. A width from further out, or the default, doesn't count.
- **Other widths and guards that miss a centre aren't caught.** That's so if the settings do hold their pilot, since they then apply to the pilot alone. It's so if the settings are an item of a collection, like a spare channel in a list. And it's so if the pilot is marked in a record or a variant of its own, inside the settings, since they then look like an empty band.
- **A guard is added on each side.** The guarded interval runs from `centre - width / 2 - guard` to `centre + width / 2 + guard`, with no rounding.
- **All the slots in the value are compared,** unless fibres or links set them apart.
- **A centre, a width or a guard is** an Int, i32, u32, i16 or u16, or a refined, distinct or optional one. A collection of them can be marked `:centre`. A variant's case that holds one can be marked too, as in `Guarding is Plan { custom as :guard }`.
- **The walk goes through** records, tuples, variants, optionals, lists, arrays, Deques, Sets, Maps' values, Boxes and Frozens. A `data` record with no marks needs no line. One with private fields needs `may read` in its line. To leave a field out, write `skip` and its name there.

Your program won't build if the plan's type has no centres, if a mark is on anything else, or if a record has two widths or two guards. Nor will it if a collection holds widths or guards apart from their centres, or if a link could apply to no centre, as in a variant's case that has none when others do.

A million slots take under a second. 10,000 fibres of 96 channels take about a second, and so do 200,000 services with five links each. A slot takes time and memory for each link that it's on, times each level of fibres around it. A field with no marks on it or in it takes no time, however much it holds. Each overlap is listed, and takes about 500 bytes, and more if its slots are on links, so 2,000 slots that are all on one frequency need about a gigabyte. Each field has its whole path, so keep long runs of channels in a collection: 30,000 that are each inside the one before take about 12 gigabytes.

## What's proved
`check` first walks your plan, to find its marked fields and which width, guard, fibres and links each centre has. Then it judges what it found. The judging is proved, and the walk is only tested. So these hold for any values, provided that the walk read your plan correctly:
- A centre is reported off-grid, and a width as a bad multiple, exactly when the table above says. So are `:no_width`, `:negative`, `:zero`, `:blank_link`, `:padded_link` and `:out_of_range`.
- A width or a guard is reported as `:stranded` exactly when the walk found it to be, whatever the default width. Finding which are stranded is only tested.
- Two slots are reported as overlapping exactly when they aren't apart and some frequency is strictly inside both of their guarded intervals.
- A default width goes to every centre that has no width, and to no other, so none is reported as `:no_width`. The same pairs overlap as if it had been written on those centres. If you give no default, none is assumed.
- A default width counts as a width in all of these rules. So a report is never empty if it's 0, negative or a bad multiple.
- Each overlapping pair gets exactly one report, however many links it shares, which names the earlier slot first.
- A reported slot's `links` are the names of the links that it's on, in the plan's order, without the blank ones. `links_shared_with` returns just the names that both slots have, once each.
- No problem of any kind is listed twice, as long as the walk gives each field a path of its own that isn't empty.
- Problems are grouped by kind, and overlaps go up the spectrum by where their lower slot starts.
- If there are no problems, every channel has a centre from 100 to 400 THz and a width above 0, no link's name is blank or has white space at an end, the walk found nothing stranded, and no two channels are on the same spectrum unless they're apart. So a channel with no fibre and no link is clear of every other, and so are two in the same fibres with any link in common.
- No arithmetic overflows, and no index is out of range.

Four things are proved of the walk's single steps, though not that it takes the right steps:
- Two fields of a record, items of a collection or entries of a Map never get the same path, however the Map's keys print.
- A centre that has been given a width or a guard never has it replaced by another.
- A link that a record has kept for its own centres never spreads to others.
- When a record that holds a centre judges the unused widths inside it, it strands them just if one of its centres has no width yet. The same goes for guards.

## What's only tested
A proof of the whole walk would have to be made again for each of your types. So it's only tested, along with a few other things:
- The walk finds every marked field once, reports it under a path of its own that exists in the value, and chooses the nearest width and guard. So it's only tested that a width in the plan is found, and that the default doesn't take its place. Generated plans that nest every kind of type, including their own, are compared with a walk that's written by hand. Their reported paths are also followed through the plan's JSON.
- The walk finds just the widths and guards that are stranded. Generated plans that are full of absent centres are compared with a slow model, which reads the rule off their paths.
- The walk puts each centre in the right fibres and on the right links, and names a number by its digits. Generated networks that nest fibres and links are compared with a slow model.
- The rest of the order of problems, and the order of shared links. Whole reports on generated plans are compared with a slow model, in order.
- A type whose marks would be ignored or ambiguous is refused. That's tried on a fixed list of types, which has every kind of collection and of owner. So are the refusals of `:fibres` on single channels and of `:link` on a Map.
- Unmarked data takes no time. That's tried with each kind of type that can hold it.
- Reuse isn't slow. That's timed on networks of the sizes above.
- The wording of the messages, including `default width`, and how a Map's key or a link's name is quoted.

No rule is left to a check at run time.

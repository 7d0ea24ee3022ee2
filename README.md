# flexgrid

flexgrid is a Stet package that checks channel plans for flexible-grid optical links. You keep your plan in records of your own design, and mark the fields that hold its centres, widths and guards. The package reports each centre that misses the 6.25 GHz grid anchored at 193.1 THz, each width that isn't a multiple of 12.5 GHz, and each pair of slots that overlap once their guards are added. It also reports common slips that could hide an overlap, such as a width that was left at zero. Each report gives the paths and values of the fields at fault.

## Checking a plan
Add the package to your project with `stet add DIR optics/flexgrid`, where DIR is this folder. Then mark your fields, which hold whole megahertz, and call `check`. It returns a list of problems, which is empty if it found none. To try it, save this as src/main.stet, and run `stet run src/main.stet`:

```stet
import optics/flexgrid { Plan, check }

data Channel { service: Text, frequency: Int, slot: Int }
Channel is Plan { frequency as :centre, slot as :width }

data Band { guard: Int, channels: List<Channel> }
Band is Plan { guard as :guard }

fn main() {
  band = Band {
    guard: 6_250,
    channels: [
      Channel { service: "bank", frequency: 193_100_000, slot: 50_000 },
      Channel { service: "campus", frequency: 193_150_000, slot: 50_000 },
      Channel { service: "video", frequency: 193_303_000, slot: 40_000 },
    ],
  }

  for problem in check(band) { Console.print("{problem}") }
}
```
```text
centre is off the 6.25 GHz grid: channels[2].frequency = 193303000 MHz
width isn't a multiple of 12.5 GHz: channels[2].slot = 40000 MHz
slots overlap: (channels[0].frequency = 193100000 MHz, channels[0].slot = 50000 MHz, guard = 6250 MHz) and (channels[1].frequency = 193150000 MHz, channels[1].slot = 50000 MHz, guard = 6250 MHz)
```

Each centre makes a slot, which takes the nearest width and guard around it. Here the first two channels would only touch, but the band's guard is added on each side of both, so they overlap.

`check` can also give [a default width](#a-default-width) to channels that have none, and check [a whole network](#fibres-and-links) whose fibres and links reuse a frequency. Before you rely on an empty list, read [what a clean report doesn't catch](#what-a-clean-report-doesnt-catch).

For a longer example, demo/main.stet checks three operators' plans. Build it with `stet build demo/main.stet -o tmp/demo`, and run `tmp/demo`.

## What's proved
`check` first walks your plan, to find its marked fields and which width, guard, fibres and links each centre has. Then it judges what it found. The judging is proved, and the walk is only tested. So these hold for any values, provided that the walk read your plan correctly:
- Two slots are reported as overlapping exactly when some frequency is strictly inside both of their guarded intervals, and fibres or links don't set them apart. Each such pair gets one report, which names the earlier slot first.
- Every other kind of problem is reported exactly when [the table of problems](#problems) says. For a stranded width or guard, it's only proved that the report has just those that the walk found.
- If there are no problems, every channel has a centre on the grid from 100 to 400 THz, and a width that's a whole multiple above 0. No link's name is blank or has white space at an end, and the walk found nothing stranded. No two channels are on the same spectrum unless they're apart.
- A default width goes to every centre that has no width, and to no other. The same pairs overlap as if it had been written there, and it's checked like any other width.
- A reported slot lists the links that it's on, in the plan's order, without the blank ones. `links_shared_with` returns just the names that both slots have, once each.
- No problem is listed twice, as long as the walk gives each field a path of its own that isn't empty.
- Problems are grouped by kind, and overlaps go up the spectrum by where their lower slot starts.
- No arithmetic overflows, and no index is out of range.

Four things are proved of the walk's single steps, though not that it takes the right steps:
- Two fields of a record, items of a collection or entries of a Map never get the same path, however the Map's keys print.
- A centre that has been given a width or a guard never has it replaced by another.
- A link that a record has kept for its own centres never spreads to others.
- When a record that holds a centre judges the widths that were kept for absent centres inside it, it strands them just if one of its centres has no width yet. The same goes for guards.

## What's only tested
A proof of the whole walk would have to be made again for each of your types. So these are tested by comparing generated plans with slow models:
- The walk finds every marked field once, and reports it under a path of its own that exists in the value.
- It gives each centre the nearest width and guard, so that the default never takes their place.
- It finds just the widths and guards that are stranded.
- It puts each centre in the right fibres and on the right links.
- Problems of one kind, and an overlap's shared links, come in the order that NOTES.md gives.

Fixed examples test the wording of the messages, which types are refused, that unmarked data takes no time, and that large networks aren't slow. No rule is left to a check at run time.

## Problems
A report has these kinds of `Problem`, in this order.

| Case | Meaning |
|-|-|
| `:off_grid(centre)` | The centre's offset from 193,100,000 MHz isn't divisible by 6,250. |
| `:bad_width(width)` | The width isn't divisible by 12,500. A guard needn't be. |
| `:no_width(centre)` | No width applies to the centre and no default was given, so it couldn't be checked for overlaps. |
| `:negative(field)` | A width or a guard is below zero. |
| `:zero(field)` | A centre or a width is 0, as a blank cell often becomes. A guard of 0 is fine. |
| `:blank_link(link)` | A link's name is empty or all white space, so it names no link. |
| `:padded_link(link)` | A link's name isn't blank, but begins or ends with white space. |
| `:out_of_range(centre)` | A centre other than 0 is below 100,000,000 or above 400,000,000 MHz, as one with an extra zero or the wrong unit is. |
| `:stranded(field)` | A width or a guard is [kept for a centre that's absent](#stranded-widths-and-guards), while a centre beside it goes without. |
| `:overlap(first, second)` | The two slots aren't apart, and their guarded intervals share more than a boundary point. |

In a problem, a centre, a width or a guard is a `Field`, which has a `path` and its `mhz`. A `Link` has a `path` and its `name`. A `Slot` has a `centre`, a `width`, an optional `guard` and the names of its `links`. An overlap's message ends with the names that `first.links_shared_with(second)` returns.

A marked field is checked even if no slot uses it. One that's reported is still used as it's written, so it may have other problems too, and its real overlaps only show once you've mended it.

## How a plan is read
- **A centre takes the width and the guard of the nearest record around it that has one,** even if that's 0. So a band's guard applies to all its channels, unless a channel has its own. An optional that's none counts as absent.
- **A record that can't hold centres gives its width or guard to the record around it,** as a band's settings do.
- **A guard is added in full on each side,** so neighbours need both of their guards between them. The guarded interval runs from `centre - width / 2 - guard` to `centre + width / 2 + guard`, with no rounding.
- **A centre, a width or a guard is an Int, i32, u32, i16 or u16,** or a refined, distinct or optional one. A collection of them can be marked `:centre`. A variant's case that holds one can be marked too, as in `Guarding is Plan { custom as :guard }`.
- **The walk goes through** records, tuples, variants, optionals, lists, arrays, Deques, Sets, Maps' values, Boxes and Frozens. A `data` record with no marks needs no `is Plan` line. One with private fields needs `may read` in its line. To leave a field out, write `skip` and its name there.

### A default width
Channels from the fixed grid often record only a frequency. Give `check` a `default_width` in whole megahertz, and it's the width of each centre that gets none from the plan. It's an `Int?`, so it can come from your settings when the program runs.

```stet
import optics/flexgrid { Plan, check }

data Channel { frequency: Int }
Channel is Plan { frequency as :centre }

data Band { channels: List<Channel> }

fn main() {
  channels = [193_100_000, 193_150_000, 193_175_000].map(frequency => Channel { frequency })
  for problem in check(Band { channels }, default_width: 50_000) { Console.print("{problem}") }
}
```
```text
slots overlap: (channels[1].frequency = 193150000 MHz, default width 50000 MHz) and (channels[2].frequency = 193175000 MHz, default width 50000 MHz)
```

A centre's width in the plan always wins, even a 0, so load a blank width as none if the default should apply. The default is checked like any width, even if no centre takes it. In a problem it's a Field whose `path` is empty, so ask `field.is_default_width()` before you look a path up.

### Fibres and links
Two more marks say which slots may reuse a frequency. `:fibres` goes on a collection whose items are separate fibres, and `:link` on a field that names a link or a route:

```stet
import optics/flexgrid { Plan, check }

data Service { frequency: Int, slot: Int = 50_000, route: List<Text> }
Service is Plan { frequency as :centre, slot as :width, route as :link }

data Plane { services: List<Service> }

data Network { planes: List<Plane> }
Network is Plan { planes as :fibres }

fn main() {
  first = Service { frequency: 193_100_000, route: ["A-B", "B-C"] }
  second = Service { frequency: 193_100_000, route: ["C-D"] }
  third = Service { frequency: 193_100_000, route: ["B-C", "C-E"] }
  planes: List<Plane> = [Plane { services: [first, second] }, Plane { services: [first, third] }]
  for problem in check(Network { planes }) { Console.print("{problem}") }
}
```
```text
slots overlap: (planes[1].services[0].frequency = 193100000 MHz, planes[1].services[0].slot = 50000 MHz) and (planes[1].services[1].frequency = 193100000 MHz, planes[1].services[1].slot = 50000 MHz) on "B-C"
```

Two slots are **apart** if each is inside a fibre that the other isn't in, or if each is on at least one link and they have no link in common. All other slots are compared. So being outside every fibre, or on no link, never sets a slot apart.

- **Each item of a collection that's marked `:fibres` is a fibre,** as is each value of a Map. The collection may be optional or wrapped. In a collection of collections, the outer one's items are the fibres. Fibres may nest, and widths and guards from further out still apply inside them.
- **A link is named by text or a whole number,** which may be optional, wrapped, or inside collections. A number is the same name as its digits. Names are never trimmed. White space is Unicode's, and the zero-width U+200B to U+200D, U+2060 and U+FEFF.
- **A slot is on every link that's named by its own record or by any record around it,** so it may have a working route and a protection route. A record that can't hold centres, such as a hop, gives its links to the record around it, even from inside a collection.
- **A table of the network's links that uses the routes' hop type puts every service on all of them,** so services that never meet are reported as overlapping. Skip the table, as in `Network is Plan { skip links }`.
- **Each byte of an address is a link of its own,** so slots on `[10, 0, 0, 1]` and `[10, 0, 0, 2]` share the links "10" and "0". Keep an address as text or as one number.

### Stranded widths and guards
A record that can hold a centre keeps its width and guard, even if it holds none. So settings with an optional pilot centre give nothing to the channels beside them. That can hide an overlap, so a width is reported as stranded when all of these hold, and so is a guard:
1. The record that keeps it has a field of its own marked `:centre`, but holds no centre at any depth.
2. Some record around that one does hold a centre, and no collection lies between it and the nearest such record. A tuple or a variant's case counts as a record, and an optional or a wrapper isn't a collection.
3. Some centre in that nearest record gets no width from that record or from one inside it. A width from further out, or the default, doesn't count.

To mend a stranded field, move it out to the record that it's meant for, or remove it.

### Types that are refused
If a mark would be ignored or could be read in two ways, your program won't build. That happens in these cases:
- The plan's type has no centres, or a field's type doesn't suit its mark.
- A record has two widths or two guards, or a collection holds widths or guards apart from their centres.
- A variant's case is marked but doesn't hold exactly one value, or it has a width, a guard or a link while the centres are in other cases.
- `:fibres` is on a collection whose items can't each hold two centres at once, where it would turn off their overlaps. If the channels share a fibre, leave the mark out. If each has a fibre to itself, make each item a list of channels.
- `:link` is on a Map, even one inside an optional, a wrapper or a collection, since its names could be its keys or its values. Mark a list of the names instead, or make the Map's values hop records that mark their own names.
- A Map's keys have marked fields, or can't be printed.

## What a clean report doesn't catch
`check` goes by the plan and any default width as you wrote them, and can't compare them with the real network. Each of these mistakes can hide an overlap behind an empty list.

**Frequencies**
- A wrong centre isn't caught if it's in range and on the grid, such as 139,100,000 for 193,100,000, even if it's outside every optical band.
- Widths and guards have no range, so a guard that's written in gigahertz isn't caught.
- A guard of 0 replaces any guard further out. Load a blank guard as none if the band's guard should apply.

**Widths and guards that miss a centre**

These aren't stranded, so the channels beside them silently go without the guard, or take the default width.
- Settings that do hold their pilot give their width and guard to the pilot alone.
- An item of a collection, such as a spare channel in a list, keeps its own.
- A centre that's marked further in strands nothing. If the absent pilot is a record or a variant that marks its own centre, the settings around it look like an empty band.

**Links**
- Names match only when they're exactly equal, so "A-B", "a-b" and "B-A" are three links. Nothing warns of white space inside a name, or of other invisible characters, such as U+200E.
- A placeholder such as "N/A" is a link of its own, and so is an unsplit route such as "A-B,B-C". So is the number 0, so load an unknown link as none.
- Nothing warns of a link that's missing from a route, or of a mark on the wrong field of a hop, such as its port. A Map's keys never name links.
- A hop that can hold a centre keeps its link, so its service isn't on that link. That goes by the type, so a hop with an optional regenerator keeps it even when it has none. Name the link outside the hop too, in the service's own record or in a part of it that can't hold centres.

**Fibres**
- A fibre that's listed twice is two fibres, even if both have the same name, key or link.
- `:fibres` is accepted on a list of single channels if each could hold a second centre, such as an optional monitor or a list of carriers, whatever a `where` says. Their overlaps with each other then go unreported.

## Time and memory
These figures are rough, and the memory includes the plan itself.

| Plan | Time | Memory |
|-|-|-|
| A million slots | under 1 s | 700 MB |
| 10,000 fibres of 96 channels | 1 s | 550 MB |
| 200,000 services with five links each | 1 s | 300 MB |
| 2,000 slots on one frequency, which make two million overlaps | under 1 s | up to 1 GB |
| 30,000 channels that are each inside the one before | several seconds | 5 to 12 GB, by the length of the fields' names |

A slot takes time and memory for each link that it's on, times each level of fibres around it. Each overlap takes about 500 bytes, and more if its slots are on links. Each field keeps its whole path, so keep a long run of channels in a collection. A field with no marks on it or in it takes no time, however much it holds.

# flexgrid

A Stet package that checks flexible-grid channel plans, in records of your own design. It reports each centre that misses the 6.25 GHz grid anchored at 193.1 THz, each width that isn't a multiple of 12.5 GHz, and each pair of slots that overlap once their guards are added. It also reports a centre or a width that was left at zero. Every report has the fields' paths and values.

Add it to your project with `stet add DIR optics/flexgrid`, where DIR is this folder. Then mark the fields that hold centres, widths and guards, in whole megahertz, and call `check`:

```stet
import optics/flexgrid { Plan, check }

data Channel { service: Text, frequency: Int, slot: Int }
Channel is Plan { frequency as :centre, slot as :width }

data Band { guard: Int, channels: List<Channel> }
Band is Plan { guard as :guard }

fn main() {
  band = Band {
    guard: 6_250,
    channels: [
      Channel { service: "bank", frequency: 193_100_000, slot: 50_000 },
      Channel { service: "campus", frequency: 193_150_000, slot: 50_000 },
      Channel { service: "video", frequency: 193_303_000, slot: 40_000 },
    ],
  }

  for problem in check(band) { Console.print("{problem}") }
}
```
```text
centre is off the 6.25 GHz grid: channels[2].frequency = 193303000 MHz
width isn't a multiple of 12.5 GHz: channels[2].slot = 40000 MHz
slots overlap: (channels[0].frequency = 193100000 MHz, channels[0].slot = 50000 MHz, guard = 6250 MHz) and (channels[1].frequency = 193150000 MHz, channels[1].slot = 50000 MHz, guard = 6250 MHz)
```

demo/main.stet checks two operators' plans. Build it with `stet build demo/main.stet -o tmp/demo`, and run `tmp/demo`.

## Problems
`check` returns a `List<Problem>`. A `Field` has a `path` and its `mhz`. A `Slot` has the Fields `centre`, `width` and, if one applies, `guard`. Each field has its own path. If a Map's keys print alike, they get their positions too, as in `ports[#2: shelf 1].frequency`.

| Case | Meaning |
|-|-|
| `:off_grid(centre)` | The Field's offset from 193,100,000 MHz isn't divisible by 6,250. |
| `:bad_width(width)` | The Field isn't divisible by 12,500. |
| `:overlap(first, second)` | The two Slots' guarded intervals share more than a boundary point. |
| `:no_width(centre)` | No width applies to this centre, so it couldn't be checked for overlaps. |
| `:negative(field)` | A width or a guard is below zero, which could hide an overlap. |
| `:zero(field)` | A centre or a width is 0, as a blank cell often becomes, which hides the overlaps that its real value would show. |

An empty list promises that every channel has a centre other than 0 that's on the grid, and a width above 0 that's a whole multiple. No two channels are on the same spectrum, even once their guards are added.

A guard of 0 isn't a problem, and it replaces any guard further out. So load a blank guard as none if the band's guard should apply.

## How a plan is read
- **Each centre is a slot.** It takes the width and the guard of the nearest record around it that has one. So a band's guard applies to all its channels, unless a channel has its own. A record that can't hold centres, such as a band's settings, gives its width or guard to the record around it.
- **A guard is added on each side.** The guarded interval runs from `centre - width / 2 - guard` to `centre + width / 2 + guard`, with no rounding.
- **All the slots in the value are compared.** If your degrees are separate fibres that may reuse a frequency, call `check` on each degree, as the demo does. A check sees only the value that it's given, so a guard that's kept on the node above isn't added, and nothing warns you. Keep it on the degree or below.
- **A mark goes on** an Int, i32, u32, i16 or u16, or on a refined, distinct or optional one. A collection of them can be marked `:centre`. A variant's case that holds one can be marked too, as in `Guarding is Plan { custom as :guard }`.
- **The walk goes through** records, tuples, variants, optionals, lists, arrays, Deques, Sets, Maps' values, Boxes and Frozens. A `data` record with no marks needs no line. One with private fields needs `may read` in its line. To leave a field out, write `skip` and its name there.

Your program won't build if the plan's type has no centres, if a mark is on anything else, or if a record has two widths or two guards. Nor will it if a collection holds widths or guards apart from their centres.

A million slots take under a second, and a field with no marks on it or in it takes no time, however much it holds. Each overlap is listed, and takes about 500 bytes, so 2,000 slots that are all on one frequency need about a gigabyte. Each field has its whole path, so keep long runs of channels in a collection: 30,000 that are each inside the one before take about 12 gigabytes.

## What's proved
`check` first walks your plan to find its marked fields, and then judges them. These are proved of what it returns, for any fields that the walk finds and any values in them:
- A centre is reported off-grid, and a width as a bad multiple, exactly when the table above says. So are `:no_width`, `:negative` and `:zero`.
- Two slots are reported as overlapping exactly when some frequency is strictly inside both of their guarded intervals.
- Each overlapping pair gets exactly one report, which names first the slot that was found first.
- No problem of any kind is listed twice, given that the walk finds no path twice.
- Problems are grouped by kind, and overlaps go up the spectrum by where their lower slot starts.
- If there are no problems, every channel has a centre other than 0 and a width above 0, and no two channels are on the same spectrum.
- No arithmetic overflows, and no index is out of range.

These are proved of the steps that the walk is built from, but not that it takes the right ones:
- Steps to different fields of a record, items of a collection or entries of a Map never lead to the same path, however the Map's keys print.
- A centre that has been given a width or a guard never has it replaced by another.

## What's only tested
The proofs stop at the walk itself, since one about that would have to be made again for each of your types. So these are only tested:
- It finds every marked field once, reports it under a path of its own that exists in the value, and chooses the nearest width and guard. Generated plans that nest every kind of type, including their own, are compared with a walk that's written by hand. Their reported paths are also followed through the plan's JSON.
- The rest of the order of problems. Whole reports on generated plans are compared with a slow model, in order.
- A type whose marks would be ignored or ambiguous is refused. That's tried on a fixed list of types, which has every kind of collection and of owner.
- Unmarked data takes no time. That's tried with each kind of type that can hold it.
- The wording of the messages, and how a Map's key is spelled in a path.

No rule is left to a check at run time.

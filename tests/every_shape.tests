// Generated plans that nest every kind of type in every other, against a walk that's written by
// hand.

import flexgrid { Field, Plan, Problem, Slot, check }
import json { Json }
import ./helpers { field }

// Every value of these is a problem, and all slots overlap. So a report shows each marked field
// that was found, and the width and the guard that each centre was given.
type Centre = Int where 0 <= it <= 9
type Width = u16 where 100 <= it <= 199
type Guard = i32 where -9 <= it <= -1

// Settings hold no centres, so they give their width and guard to whatever holds them.
data Filter { mhz: Width?, loss: Int }
Filter is Plan { mhz as :width }

type Guarding = off | custom(Guard) | default(Int)
Guarding is Plan { custom as :guard }

data Settings { filter: Frozen<Filter>, edges: (Bool, Guarding) }

data Comb {
  carriers: Set<Centre>,
  width: Width?,
  guarding: Guarding,
  pilots: Map<Text, Centre> = Map(),
  spare: Centre = 0,
  feed: Part?,
}

Comb is Plan {
  carriers as :centre, pilots as :centre, width as :width
  skip spare
}

data Band { before: Part?, guard: Guard?, parts: List<Part>, after: Part?, filter: Filter? }
Band is Plan { guard as :guard }

// Ports on the same shelf print alike.
data Port { shelf: Bool, slot: Bool }

Port is Shown {
  fn text(self) -> Text { "shelf {@shelf}" }
}

type Spare = distinct Box<Part>

type Part =
  | unmarked(Int)
  | fixed(Centre)
  | tuned([Centre; 2])
  | swept(Deque<List<Centre?>>)
  | comb(Comb)
  | band(Box<Band>)
  | configured(Part, Settings)
  | labelled(label: Text, inner: Part)
  | wrapped(inner: Part)
  | filtered((Filter?, Box<Part>))
  | queued(Deque<Part>)
  | named(Map<Text, Part>)
  | racked(Map<Port, Part>)
  | spare(Spare)

Part is Plan { fixed as :centre, tuned as :centre, swept as :centre }

data Site { parts: List<Part>, settings: Settings? }
Site is Json
Comb is Json
Port is Json

// The model hands the width and the guard down to each part, where the package hands them up.
data Sizes { width: Field? = none, guard: Field? = none }

fn Sizes.inside(self, outer: Sizes) -> Sizes {
  Sizes { width: @width else outer.width, guard: @guard else outer.guard }
}

fn Filter.width_at(self, path: Str) -> Field? { field("{path}.mhz", try @mhz) }

fn Settings.sizes_at(self, path: Str) -> Sizes {
  width = @filter.width_at("{path}.filter")
  :custom(guard) = @edges.1 else return Sizes { width }
  Sizes { width, guard: field("{path}.edges.1.custom", guard) }
}

// `combs` has the paths and sizes of the only records with both sizes and a marked centre.
data Model {
  centres: List<(Field, Sizes)> = [],
  sizes: List<Sizes> = [],
  combs: List<(Text, Sizes)> = [],
}

fn Model.add_part(edit self, part: Part, path: Str, around: Sizes) {
  match part {
    :unmarked(_) => {}
    :fixed(mhz) => @centres.push((field("{path}.fixed", mhz), around))
    :tuned(both) => for at, mhz in both {
      @centres.push((field("{path}.tuned[{at}]", mhz), around))
    }
    :swept(rows) => for row, centres in rows {
      for at, centre in centres {
        if centre is some(mhz) {
          @centres.push((field("{path}.swept[{row}][{at}]", mhz), around))
        }
      }
    }
    :comb(comb) => @add_comb(comb, "{path}.comb", around)
    :band(band) => @add_band(band, "{path}.band", around)
    :configured(inner, settings) => {
      own = settings.sizes_at("{path}.configured.1")
      @add_part(inner, "{path}.configured.0", own.inside(around))
      @sizes.push(own)
    }
    :labelled(_, inner) => @add_part(inner, "{path}.labelled.inner", around)
    :wrapped(inner) => @add_part(inner, "{path}.wrapped.inner", around)
    :filtered((filter, inner)) => {
      own = Sizes { width: filter?.width_at("{path}.filtered.0") }
      @add_part(inner, "{path}.filtered.1", own.inside(around))
      @sizes.push(own)
    }
    :queued(queue) => for at, item in queue { @add_part(item, "{path}.queued[{at}]", around) }
    :named(map) => for name, item in map { @add_part(item, "{path}.named{[name]}", around) }
    :racked(map) => {
      are_alike = Set.of(map.keys().map(port => port.shelf)).size < map.size
      for at, entry in map.entry_list() {
        position = if are_alike { "#{at}: " } else { "" }
        @add_part(entry.value, "{path}.racked[{position}shelf {entry.key.shelf}]", around)
      }
    }
    :spare(inner) => @add_part(inner.value, "{path}.spare", around)
  }
}

fn Model.add_comb(edit self, comb: Comb, path: Str, around: Sizes) {
  own = Sizes {
    width: comb.width.map(mhz => field("{path}.width", mhz)),
    guard: if comb.guarding is :custom(mhz) { field("{path}.guarding.custom", mhz) } else { none },
  }

  for at, mhz in comb.carriers.keys() {
    @centres.push((field("{path}.carriers[{at}]", mhz), own.inside(around)))
  }

  for name, mhz in comb.pilots {
    @centres.push((field("{path}.pilots{[name]}", mhz), own.inside(around)))
  }

  if comb.feed is some(part) { @add_part(part, "{path}.feed", own.inside(around)) }
  @sizes.push(own)
  @combs.push((path, own))
}

fn Model.add_band(edit self, band: Band, path: Str, around: Sizes) {
  own = Sizes {
    width: band.filter?.width_at("{path}.filter"),
    guard: band.guard.map(mhz => field("{path}.guard", mhz)),
  }

  if band.before is some(part) { @add_part(part, "{path}.before", own.inside(around)) }
  for at, part in band.parts { @add_part(part, "{path}.parts[{at}]", own.inside(around)) }
  if band.after is some(part) { @add_part(part, "{path}.after", own.inside(around)) }
  @sizes.push(own)
}

// The rule on stranded fields is read off the paths, where a collection's item ends in a bracket.
fn is_inside(field: Field, record: Str) -> Bool { field.path.starts_with("{record}.") }

fn Model.holds_a_centre(self, record: Str) -> Bool {
  @centres.any(((centre, _)) => is_inside(centre, record))
}

// Returns none if a collection comes first.
fn Model.nearest_with_a_centre(self, record: Str) -> Text? {
  if @holds_a_centre(record) { return copy record }
  if record.ends_with("]") or not record.has('.') { return none }
  @nearest_with_a_centre(record.cut_last('.').0)
}

fn Model.stranded(self, size_in: fn(Sizes) -> Field?) -> List<Problem> {
  var problems = List<Problem>()
  for (comb, own) in @combs {
    kept = size_in(own) else continue
    if @holds_a_centre(comb) { continue }
    nearest = @nearest_with_a_centre(comb) else continue
    goes_without = @centres.any(((centre, sizes)) => {
      is_inside(centre, nearest) and not (size_in(sizes) is some(size) and is_inside(size, nearest))
    })

    if goes_without { problems.push(:stranded(kept)) }
  }

  problems
}

fn expected_of(site: Site, default_width: Int? = none) -> List<Problem> {
  outermost = Sizes { width: default_width.map(mhz => field("", mhz)) }
  own = site.settings?.sizes_at("settings") else Sizes {}
  var model = Model {}
  for at, part in site.parts { model.add_part(part, "parts[{at}]", own.inside(outermost)) }
  model.sizes += [own, outermost]

  slots = model.centres.filter_map(((centre, sizes)) => {
    Slot { centre, width: try sizes.width, guard: sizes.guard }
  })

  unsized = model.centres.filter(((_, sizes)) => sizes.width is none)
  centres = model.centres.map(((centre, _)) => centre)
  centres.filter(centre => centre.mhz != 0).map(centre => Problem.off_grid(centre))
    + model.sizes.filter_map(sizes => Problem.bad_width(try sizes.width))
    + unsized.map(((centre, _)) => Problem.no_width(centre))
    + model.sizes.filter_map(sizes => Problem.negative(try sizes.guard))
    + centres.filter(centre => centre.mhz == 0).map(centre => Problem.zero(centre))
    + centres.filter(centre => centre.mhz != 0).map(centre => Problem.out_of_range(centre))
    + model.stranded(sizes => sizes.width)
    + model.stranded(sizes => sizes.guard)
    + every_pair(slots)
}

fn every_pair(slots: [Slot]) -> List<Problem> {
  upward = List.filled_by(slots.size, at => at).sorted_by(at => {
    2 * (slots[at].centre.mhz - (slots[at].guard?.mhz else 0)) - slots[at].width.mhz
  })

  var pairs = List<Problem>()
  for rank, a in upward {
    for b in upward[rank + 1..] { pairs.push(:overlap(slots[min(a, b)], slots[max(a, b)])) }
  }

  pairs
}

test "every marked field is found, and each centre gets the nearest width and guard" (site: Site) {
  expect check(site) == expected_of(site)
}

test "a default width goes to just the centres that get no other" (site: Site, mhz: Width) {
  expect check(site, mhz) == expected_of(site, mhz)
}

// Generated sites seldom have a comb with no centres beside one that has some, so these are built
// in steps. A step takes the last parts that came before it, and puts its own in their place.
type Step =
  | comb(is_lit: Bool, is_fed: Bool, width: Width?, guard: Guard?)
  | band(width: Width?, guard: Guard?)
  | pair
  | wrap(Wrapping)

type Wrapping = labelled | spare | filtered | queued | named

fn site_from(steps: [Step]) -> Site {
  var parts = List<Part>()
  for step in steps {
    part = part_from(step, edit parts)
    parts.push(part)
  }

  Site { parts, settings: none }
}

fn part_from(step: Step, edit parts: List<Part>) -> Part {
  match step {
    :comb(is_lit, is_fed, width, guard) => :comb(Comb {
      carriers: Set.of(List<Centre>.filled(if is_lit { 1 } else { 0 }, 1)),
      width,
      guarding: guard.map(Guarding.custom) else :off,
      feed: if is_fed { parts.pop() } else { none },
    })
    :band(width, guard) => :band(Box.of(Band {
      before: parts.pop(),
      guard,
      parts: parts.split_off(max(parts.size - 1, 0)),
      after: none,
      filter: Filter { mhz: width, loss: 0 },
    }))
    :pair => :band(Box.of(Band {
      before: parts.pop() else :fixed(1),
      guard: none,
      parts: [],
      after: parts.pop() else :fixed(1),
      filter: none,
    }))
    :wrap(wrapping) => wrapped(parts.pop() else :fixed(1), wrapping)
  }
}

fn wrapped(take part: Part, wrapping: Wrapping) -> Part {
  match wrapping {
    :labelled => :labelled("", part)
    :spare => :spare(Spare(Box.of(part)))
    :filtered => :filtered((Filter { mhz: 100, loss: 0 }, Box.of(part)))
    :named => :named(Map<Text, Part>.of_pairs([("a.b", part)]))
    :queued => {
      var queue = Deque<Part>()
      queue.push_back(part)
      :queued(queue)
    }
  }
}

test "just the model's widths and guards are stranded, in order" (steps: [Step; 30], mhz: Width?) {
  site = site_from(steps)
  expect check(site, mhz) == expected_of(site, mhz)
}

test "every way to put an empty comb beside another, and under a third, gets the model's report" {
  width = each<Width?>(none, 100)
  empty = Step.comb(false, false, 101, -1)
  other = Step.comb(each(false, true), each(false, true), width, each<Guard?>(none, -2))
  between = each(Wrapping.all)
  around = each<Step>(:pair, :band(none, none), :band(102, none), :band(none, -3))
  site = site_from([empty, :wrap(between), other, around, :comb(true, true, 103, none)])
  expect check(site) == expected_of(site)
}

data Owner { centres: List<Centre>, width: Width, parts: List<Part>, guarding: Guarding }
Owner is Plan { centres as :centre, width as :width }

data Borrower { centres: [Centre], width: read Width, parts: [Part], guarding: read Guarding }
Borrower is Plan { centres as :centre, width as :width }

test "a plan that borrows its parts has the same problems as one that owns them" (owner: Owner) {
  Owner { centres, width, parts, guarding } = owner
  expect check(Borrower { centres, width, parts, guarding }) == check(owner)
}

// Returns the numbers that the rest of a path leads to, however it can be read.
fn values_at(tree: json.Tree, rest: Str) -> List<Int> {
  if rest.is_empty() {
    return if tree.as_int() is some(mhz) { [mhz] } else { [] }
  }

  var values = List<Int>()
  match tree {
    :object(members) => for at, name in members.names {
      values += values_after(members.values[at], rest, [".{name}", "{[name]}"])
      if name == "wrapped" {
        values += values_after(members.values[at], rest, [".wrapped.inner"])
      }
    }
    :list(items) => for at, item in items {
      values += values_after(item, rest, [".{at}", "[{at}]"])

      // JSON leaves out the names of a case's values, and writes this kind of Map as pairs.
      if at == 1 { values += values_after(item, rest, [".inner"]) }
      if item is :list([key, value]) and key.get("shelf")?.as_bool() is some(shelf) {
        values += values_after(value, rest, ["[shelf {shelf}]", "[#{at}: shelf {shelf}]"])
      }
    }
    else => {}
  }

  values
}

fn values_after(tree: json.Tree, path: Str, steps: [Text]) -> List<Int> {
  steps.filter_map(step => path.strip_prefix(step)).flat_map(rest => values_at(tree, rest))
}

// The JSON is written by other code than the walk or the model. The first test shows that an
// overlap has no fields but these.
test "every reported path leads to one field, which has the reported value" (site: Site) {
  tree = json.decode<json.Tree>(json.encode_deep(site))
  var paths = Set<Text>()
  for problem in check(site) {
    if problem is :off_grid(found) | :bad_width(found) | :negative(found) | :zero(found) {
      expect values_at(tree, ".{found.path}") == [found.mhz]
      expect not paths.has(found.path)
      paths.add(found.path)
    }
  }
}

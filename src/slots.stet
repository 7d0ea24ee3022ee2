// Slots, and the spectrum that they occupy.

import ./paths { printed }

// A marked field of a plan, such as `bands[0].channels[2].centre`, and the value that it holds.
// A check's default width is a Field too. It isn't in the plan, so its path is empty.
pub data Field { path: Text, mhz: Int }

internal fn default_width_of(mhz: Int) -> Field { Field { path: "", mhz } }

// Says whether this is the width that was given to `check`, and not a field of the plan.
pub fn Field.is_default_width(self) -> Bool { @path.is_empty() }

Field is Shown {
  fn text(self) -> Text {
    if @is_default_width() { "default width {@mhz} MHz" } else { "{@path} = {@mhz} MHz" }
  }
}

// A field that's marked as a link, and the name that it holds. A number is its digits.
pub data Link { path: Text, name: Text }

Link is Shown {
  fn text(self) -> Text { "{@path} = {printed(@name)}" }
}

// A centre, with the width and the guard that apply to it. The guard is added on each side.
// `links` names the links that it's on, as they're written in the plan, so a name may repeat.
pub data Slot { centre: Field, width: Field, guard: Field?, links: List<Text> = [] }

// Returns each link that both slots are on once, in the order of this slot's links.
pub fn Slot.links_shared_with(self, other: Slot) -> List<Text> {
  claim every name: Text {
    result.has(name) == (@links.has(name) and other.links.has(name))
  }

  claim result.all_distinct(name => name)

  if @links.is_empty() { return [] }  // A plan with no links shouldn't pay for the Sets.
  others = Set.of(other.links)
  Set.of(@links.filter(name => others.has(name))).keys()
}

Slot is Shown {
  fn text(self) -> Text {
    if @guard is some(guard) { "{@centre}, {@width}, {guard}" } else { "{@centre}, {@width}" }
  }
}

// A stretch of spectrum. It's measured in half megahertz, so that an odd width isn't rounded.
pub data Span { low: i128, high: i128 }

internal fn guarded_span(centre_mhz: Int, width_mhz: Int, guard_mhz: Int) -> Span {
  reach = i128(width_mhz) + 2 * i128(guard_mhz)
  Span { low: 2 * i128(centre_mhz) - reach, high: 2 * i128(centre_mhz) + reach }
}

internal fn Slot.guarded_span(self) -> Span {
  guarded_span(@centre.mhz, @width.mhz, @guard?.mhz else 0)
}

// Says whether a frequency is in a slot's guarded interval, and not just on its boundary. It's
// given in quarter megahertz, so that there's one to name between any two different edges.
pub spec fn is_inside(quarters: Int, slot: Slot) -> Bool {
  guard = slot.guard?.mhz else 0
  4 * (slot.centre.mhz - guard) - 2 * slot.width.mhz
    < quarters
    < 4 * (slot.centre.mhz + guard) + 2 * slot.width.mhz
}

pub spec fn share_spectrum(a: Slot, b: Slot) -> Bool {
  any quarters: i128 { is_inside(quarters, a) and is_inside(quarters, b) }
}

pub fn Span.overlaps(self, other: Span) -> Bool { max(@low, other.low) < min(@high, other.high) }

pub proof fn spans_overlap_when_slots_do(a: Slot, b: Slot) {
  claim a.guarded_span().overlaps(b.guarded_span()) == share_spectrum(a, b)

  spec start = 2 * max(a.guarded_span().low, b.guarded_span().low) + 1
  prove if a.guarded_span().overlaps(b.guarded_span()) {
    is_inside(start, a) and is_inside(start, b)
  }
}

// The state of a walk through a plan. src/walk.stet says what the walk meets and what it leaves,
// and this decides what that means for the findings, in the same way for every type of plan.

part stranding

import ./findings { Channel, Findings }
import ./slots { Field, Link }

// A width and a guard that haven't been given to any centres.
pub data Sizing { width: Field? = none, guard: Field? = none }

// A type that could give two widths or two guards at once is refused, so nothing is overwritten.
pub inline fn Sizing.add(edit self, take other: Sizing) {
  if other.width is some(width) { @width = width }
  if other.guard is some(guard) { @guard = guard }
}

fn Sizing.is_empty(self) -> Bool { @width is none and @guard is none }

spec fn Sizing.is_listed_in(self, found: Findings) -> Bool {
  (if @width is some(width) { found.widths.has(width) })
    and (if @guard is some(guard) { found.guards.has(guard) })
}

// A part of a plan that no width or guard gets out of.
pub type Scope =
  // A record with a field of its own that's marked as a centre.
  | centre_record
  // Any other record, tuple or variant's case that can hold centres.
  | outer_record
  // An item of a collection.
  | item

// How many channels, links and idle sizings there were when the walk went into a part of the plan.
pub type Start { channel: Size, mention: Size, idle: Size }

pub type Walker {
  found: Findings,
  // These reached no centre, and may turn out to be stranded.
  idle: List<Sizing> = [],
}
  claim every sizing in @idle { sizing.is_listed_in(@found) }

pub fn Walker.new() -> Walker {
  claim result.idle.is_empty()

  Walker { found: Findings.new() }
}

pub fn Walker.into_findings(take self) -> Findings { take @found }

pub fn Walker.start(self) -> Start {
  Start { channel: @found.channels.size, mention: @found.mentions.size, idle: @idle.size }
}

pub fn Walker.add_centre(edit self, take centre: Field) { @found.add_centre(centre) }

pub fn Walker.add_link(edit self, take link: Link) { @found.add_link(link) }

// Puts the centres that were found since `start` in a fibre of their own.
pub fn Walker.add_fibre(edit self, start: Start) { @found.add_fibre(start.channel) }

// Gives the links that were found since `start` to the centres that were.
pub fn Walker.apply_links(edit self, start: Start) {
  @found.apply_links(start.mention, start.channel)
}

// Leaves the scope that began at `start`, and gives its width and guard to the centres in it.
pub fn Walker.leave(edit self, scope: Scope, start: Start, take sizing: Sizing) {
  claim @found.widths
    == if old sizing.width is some(width) { old @found.widths + [width] } else { old @found.widths }
  claim @found.guards
    == if old sizing.guard is some(guard) { old @found.guards + [guard] } else { old @found.guards }
  claim if start.channel >= old @found.channels.size { @found.channels == old @found.channels }
  claim @found.fibres == old @found.fibres and @found.mentions == old @found.mentions

  if sizing.width is some(width) { @found.add_width(width, start.channel) }
  if sizing.guard is some(guard) { @found.add_guard(guard, start.channel) }
  @track_stranding(scope, start, sizing)
}

// Leaves an item of a collection, which has no width or guard left to give.
pub fn Walker.leave_item(edit self, start: Start) { @track_stranding(:item, start, Sizing {}) }

// What a walk of a plan finds, in a form that doesn't depend on the plan's type.

import ./slots { Field, Slot }

// A centre, with the nearest width and guard around it.
pub data Channel { centre: Field, width: Field? = none, guard: Field? = none }

pub fn Channel.slot(self) -> Slot? { Slot { centre: @centre, width: try @width, guard: @guard } }

// A width or a guard is listed once, however many channels it applies to.
pub type Findings {
  pub readonly channels: List<Channel> = [],
  pub readonly widths: List<Field> = [],
  pub readonly guards: List<Field> = [],
}
  // No slot is sized by a field that goes unchecked.
  claim every channel in @channels {
    (if channel.width is some(width) { @widths.has(width) })
      and (if channel.guard is some(guard) { @guards.has(guard) })
  }

pub fn Findings.new() -> Findings { Findings {} }

pub fn Findings.add_centre(edit self, take centre: Field) { @channels.push(Channel { centre }) }

// Gives a width to the channels from position `start` on, unless they have one already. A walk adds
// a record's width as it leaves that record, so the nearest one wins.
pub fn Findings.add_width(edit self, width: Field, start: Size) {
  @widths.push(width)
  for at in start..@channels.size {
    if @channels[at].width is none { @channels[at].width = width }
  }
}

// Does for a guard what `add_width` does for a width.
pub fn Findings.add_guard(edit self, guard: Field, start: Size) {
  @guards.push(guard)
  for at in start..@channels.size {
    if @channels[at].guard is none { @channels[at].guard = guard }
  }
}

// Returns the channels that have a width, in order.
pub fn Findings.slots(self) -> List<Slot> {
  claim every slot: Slot {
    result.has(slot)
      == @channels.has(Channel { centre: slot.centre, width: slot.width, guard: slot.guard })
  }

  claim if @channels.all(channel => channel.width is not none) {
    result.size == @channels.size and every i in 0..result.size { @channels[i].slot() == result[i] }
  }

  @channels.filter_map(channel => channel.slot())
}

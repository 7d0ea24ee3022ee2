// Finds the widths and guards that are kept for an absent centre, while a centre beside them goes
// without. A width is stranded when all of these hold, and so is a guard:
//
// 1. The record that keeps it has a field that's marked as a centre, but holds no centre at any
//    depth. The width is then called idle.
// 2. Some record around that one holds a centre, and no collection lies between it and the nearest
//    such record.
// 3. Some centre in that nearest record gets no width from that record or from one inside it.

part of walker

// This comes after a scope's own width and guard have been applied, and before any from further
// out, as the third condition needs.
inline fn Walker.track_stranding(edit self, scope: Scope, start: Start, take sizing: Sizing) {
  proved require sizing.is_listed_in(@found)

  spec has_centres = start.channel < old @found.channels.size
  spec becomes_idle = scope is :centre_record and old sizing != Sizing { width: none, guard: none }
  claim @idle
    == if scope is :item or has_centres {
      (old @idle).first_items(start.idle)
    } else if becomes_idle {
      old @idle + [old sizing]
    } else {
      old @idle
    }

  claim @found.differs_only_in_stranded(old @found)
  claim if scope is :item or not has_centres {
    identical(@found, old @found)
  } else {
    @has_judged(old self, start, old @idle.size)
  }

  holds_a_centre = start.channel < @found.channels.size
  match scope {
    // A collection lies between the item's idle fields and any record around it.
    :item => @idle.truncate(start.idle)
    // This is the nearest record that holds a centre, for all that are still idle inside it.
    :centre_record | :outer_record if holds_a_centre => {
      if start.idle < @idle.size { @strand_what_is_lacked(start) }
      @idle.truncate(start.idle)
    }
    :centre_record => if not sizing.is_empty() { @idle.push(sizing) }
    // An empty band's own guard isn't idle. What's idle inside it waits for a record further out.
    :outer_record => {}
  }
}

// Strands the idle widths since `start` if a centre since then has no width, and likewise guards.
fn Walker.strand_what_is_lacked(edit self, start: Start) {
  proved require start.channel < @found.channels.size
  claim @idle == old @idle and @found.differs_only_in_stranded(old @found)
  claim @has_judged(old self, start, old @idle.size)

  lacks_width = @found.channels[start.channel..].any(channel => channel.width is none)
  lacks_guard = @found.channels[start.channel..].any(channel => channel.guard is none)
  for at in start.idle..@idle.size {
    invariant @found.differs_only_in_stranded(old @found) and @has_judged(old self, start, at)

    if lacks_width and @idle[at].width is some(width) { @found.strand(width) }
    if lacks_guard and @idle[at].guard is some(guard) { @found.strand(guard) }
  }
}

// Of the idle sizings from `start` up to `end`, just what a centre lacked has been stranded.
spec fn Walker.has_judged(self, before: Walker, start: Start, end: Int) -> Bool {
  start.channel < before.found.channels.size and every field: Field {
    @found.stranded.has(field)
      == (before.found.stranded.has(field) or any at in start.idle..end {
        at < before.idle.size
          and strands(before.idle[at], field, before.found.channels[start.channel..])
      })
  }
}

spec fn strands(idle: Sizing, field: Field, beside: [Channel]) -> Bool {
  (idle.width == field and beside.any(channel => channel.width is none))
    or (idle.guard == field and beside.any(channel => channel.guard is none))
}

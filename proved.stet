// The harm that a clean report has to rule out, stated without the rules that lead to it.

import ./src/findings { Channel, Findings, Run }
import ./src/problems { Problem }
import ./src/rules { channels_clash, is_report_on }
import ./src/slots { Field, Link, Slot, spans_overlap_when_slots_do }

// If there are no problems, every channel has a centre from 100 to 400 THz and a width above 0, and
// no two signals are on the same spectrum unless they're apart. `check` claims the first of the two
// requirements.
pub proof fn a_clean_plan_has_no_clash(problems: [Problem], found: Findings) {
  require is_report_on(problems, found), problems.is_empty()
  claim every channel in found.channels { is_filled_in(channel) }
  claim every j in 0..found.channels.size {
    every i in 0..j {
      found.are_apart(i, j) or keep_clear(found.channels[i], found.channels[j])
    }
  }

  prove every at in 0..found.channels.size {
    found.slot_at(at) is some(slot) and takes_up_spectrum(slot)
  }

  prove every j in 0..found.channels.size {
    every i in 0..j {
      found.are_apart(i, j) or keep_clear(found.channels[i], found.channels[j])
    }
  } by {
    if found.slot_at(i) is some(a) and found.slot_at(j) is some(b) {
      spans_overlap_when_slots_do(a, b)
    }
  }
}

// No fibre and no link excuses two signals that would meet in the same glass. That's so if one has
// neither, or if no fibre divides them and the plan names one link for both, whatever else it
// names.
pub proof fn reuse_hides_no_clash(problems: [Problem], found: Findings, i: Size, j: Size) {
  require is_report_on(problems, found), problems.is_empty()
  require i < found.channels.size, j < found.channels.size, i != j
  claim every mention in found.mentions { not mention.link.name.is_blank() }
  claim if not found.fibres.any(fibre => holds(fibre, i))
      and not found.mentions.any(mention => holds(mention.channels, i)) {
    keep_clear(found.channels[i], found.channels[j])
  }

  claim every a in found.mentions {
    every b in found.mentions {
      is_one_link = a.link.name == b.link.name and holds(a.channels, i) and holds(b.channels, j)
      if is_one_link and found.fibres.all(fibre => holds(fibre, i) == holds(fibre, j)) {
        keep_clear(found.channels[i], found.channels[j])
      }
    }
  }

  a_clean_plan_has_no_clash(problems, found)
  prove found.are_apart(i, j) or keep_clear(found.channels[i], found.channels[j])
}

// Names match only exactly, so in a clean plan, none has white space at an end for a reader to
// miss.
pub proof fn a_clean_plan_has_no_stray_space(problems: [Problem], found: Findings, link: Link) {
  require is_report_on(problems, found), problems.is_empty()
  require found.mentions.any(mention => mention.link == link)

  spec chars = utf8_chars(link.name)
  claim chars.first() is some(first) and not is_blank_char(first)
  claim chars.last() is some(last) and not is_blank_char(last)
}

// If a centre in a clean plan was meant to be in the optical bands from O to U, then it wasn't
// written with its sign or its number of digits wrong.
pub proof fn a_clean_plan_has_no_mistyped_centre(problems: [Problem], found: Findings, meant: Int) {
  require is_report_on(problems, found), problems.is_empty()
  require 178_000_000 <= meant <= 238_000_000
  claim every channel in found.channels { meant / 10 < channel.centre.mhz < meant * 10 }
}

// No default makes up for a width or a guard that the walk found stranded.
pub proof fn a_clean_plan_strands_nothing(problems: [Problem], found: Findings, mhz: Int?) {
  require is_report_on(problems, found.with_default_width(mhz)), problems.is_empty()
  claim every field: Field { not found.stranded.has(field) }
}

// With a default, no centre goes unchecked for want of a width. A default that could hide an
// overlap never gets a clean report, and no problem is listed twice.
pub proof fn a_default_hides_nothing(problems: [Problem], found: Findings, mhz: Int) {
  require is_report_on(problems, found.with_default_width(mhz))
  claim every centre: Field { not problems.has(:no_width(centre)) }
  claim if problems.is_empty() { mhz > 0 and mhz % 12_500 == 0 }
  claim if found.has_no_path_twice() and found.count_at("") == 0 {
    problems.all_distinct(problem => problem)
  }
}

// The same pairs have to be reported as if the default were written, at any path, on each centre
// that has no width.
pub proof fn a_default_overlaps_as_if_written(found: Findings, mhz: Int, written: Findings) {
  require is_written_out(written, found, mhz)
  claim every i in 0..found.channels.size {
    every j in 0..found.channels.size {
      channels_clash(found.with_default_width(mhz), i, j) == channels_clash(written, i, j)
    }
  }
}

spec fn is_written_out(written: Findings, found: Findings, mhz: Int) -> Bool {
  written.fibres == found.fibres
    and written.mentions == found.mentions
    and written.channels.size == found.channels.size
    and every at, channel in found.channels {
      written.channels[at].centre == channel.centre
        and written.channels[at].guard == channel.guard
        and written.channels[at].width?.mhz == (channel.width?.mhz else mhz)
    }
}

spec fn holds(channels: Run?, at: Int) -> Bool {
  channels is some(run) and run.start <= at < run.end
}

spec fn is_filled_in(channel: Channel) -> Bool {
  100_000_000 <= channel.centre.mhz <= 400_000_000
    and channel.width is some(width)
    and width.mhz > 0
}

spec fn keep_clear(a: Channel, b: Channel) -> Bool {
  a.width is some(a_width)
    and b.width is some(b_width)
    and 2 * (a.centre.mhz - b.centre.mhz).abs() >= a_width.mhz + b_width.mhz
}

spec fn takes_up_spectrum(slot: Slot) -> Bool {
  slot.width.mhz > 0 and (slot.guard?.mhz else 0) >= 0
}

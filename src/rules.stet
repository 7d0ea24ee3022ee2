// What a report has to say, in the spec's own numbers. Only claims and proofs use these rules, and
// they share no arithmetic with the code that they check.

import ./findings { Findings }
import ./problems { Problem }
import ./slots { Field, Link, Slot, share_spectrum }
import ./sweep { Pair }

pub spec fn is_report_on(problems: [Problem], found: Findings) -> Bool {
  reports_off_grid_centres(problems, found)
    and reports_bad_widths(problems, found)
    and reports_centres_with_no_width(problems, found)
    and reports_negative_fields(problems, found)
    and reports_zeros(problems, found)
    and reports_blank_links(problems, found)
    and reports_padded_links(problems, found)
    and reports_centres_out_of_range(problems, found)
    and reports_stranded_fields(problems, found)
    and has_one_overlap_for_each_pair(problems.filter(problem => problem is :overlap(_, _)), found)
    and is_in_order(problems)
    and (if found.has_no_path_twice() { problems.all_distinct(problem => problem) })
}

pub spec fn reports_off_grid_centres(problems: [Problem], found: Findings) -> Bool {
  every centre: Field {
    problems.has(:off_grid(centre))
      == (found.channels.any(channel => channel.centre == centre)
        and (centre.mhz - 193_100_000) % 6_250 != 0)
  }
}

pub spec fn reports_bad_widths(problems: [Problem], found: Findings) -> Bool {
  every width: Field {
    problems.has(:bad_width(width)) == (found.widths.has(width) and width.mhz % 12_500 != 0)
  }
}

pub spec fn reports_centres_with_no_width(problems: [Problem], found: Findings) -> Bool {
  every centre: Field {
    problems.has(:no_width(centre))
      == found.channels.any(channel => channel.centre == centre and channel.width is none)
  }
}

pub spec fn reports_negative_fields(problems: [Problem], found: Findings) -> Bool {
  every field: Field {
    problems.has(:negative(field))
      == (field.mhz < 0 and (found.widths.has(field) or found.guards.has(field)))
  }
}

pub spec fn reports_zeros(problems: [Problem], found: Findings) -> Bool {
  every field: Field {
    is_centre = found.channels.any(channel => channel.centre == field)
    problems.has(:zero(field)) == (field.mhz == 0 and (is_centre or found.widths.has(field)))
  }
}

pub spec fn reports_blank_links(problems: [Problem], found: Findings) -> Bool {
  every link: Link {
    problems.has(:blank_link(link))
      == (found.mentions.any(mention => mention.link == link) and link.name.is_blank())
  }
}

pub spec fn reports_padded_links(problems: [Problem], found: Findings) -> Bool {
  every link: Link {
    is_padded = not link.name.is_blank() and has_blank_end(link.name)
    problems.has(:padded_link(link))
      == (found.mentions.any(mention => mention.link == link) and is_padded)
  }
}

pub spec fn has_blank_end(name: Str) -> Bool {
  chars = utf8_chars(name)
  chars.size > 0 and (is_blank_char(chars[0]) or is_blank_char(chars[chars.size - 1]))
}

pub spec fn reports_centres_out_of_range(problems: [Problem], found: Findings) -> Bool {
  every centre: Field {
    is_outside = centre.mhz != 0 and (centre.mhz < 100_000_000 or centre.mhz > 400_000_000)
    problems.has(:out_of_range(centre))
      == (found.channels.any(channel => channel.centre == centre) and is_outside)
  }
}

pub spec fn reports_stranded_fields(problems: [Problem], found: Findings) -> Bool {
  every field: Field { problems.has(:stranded(field)) == found.stranded.has(field) }
}

// The channels at these positions have to be reported as overlapping.
pub spec fn channels_clash(found: Findings, i: Int, j: Int) -> Bool {
  meet(found, i, j) and not found.are_apart(i, j)
}

pub spec fn meet(found: Findings, i: Int, j: Int) -> Bool {
  found.slot_at(i) is some(a) and found.slot_at(j) is some(b) and share_spectrum(a, b)
}

spec fn is_overlap_of(problem: Problem, found: Findings, i: Int, j: Int) -> Bool {
  problem is :overlap(a, b) and found.slot_at(i) == a and found.slot_at(j) == b
}

// Each pair of channels that clash has one overlap, and there are no others. This goes by the
// channels' positions, so it holds whatever their paths are.
pub spec fn has_one_overlap_for_each_pair(overlaps: [Problem], found: Findings) -> Bool {
  any pairs: List<Pair> { are_the_overlaps_at(pairs, overlaps, found) }
}

pub spec fn are_the_overlaps_at(pairs: [Pair], overlaps: [Problem], found: Findings) -> Bool {
  pairs.size == overlaps.size
    and pairs.all_distinct(pair => pair)
    and (every at, pair in pairs {
      pair.first < pair.second < found.channels.size
        and is_overlap_of(overlaps[at], found, pair.first, pair.second)
    })
    and (every second in 0..found.channels.size {
      every first in 0..second {
        pairs.has(Pair { first, second }) == channels_clash(found, first, second)
      }
    })
}

pub spec fn is_in_order(problems: [Problem]) -> Bool {
  every j in 0..problems.size {
    every i in 0..j { may_come_before(problems[i], problems[j]) }
  }
}

// Problems go by their kind, and overlaps by where the lower of their guarded intervals starts.
spec fn may_come_before(earlier: Problem, later: Problem) -> Bool {
  if earlier is :overlap(a, b) and later is :overlap(c, d) {
    min(low_edge(a), low_edge(b)) <= min(low_edge(c), low_edge(d))
  } else {
    rank_of(earlier) <= rank_of(later)
  }
}

spec fn rank_of(problem: Problem) -> Int {
  match problem {
    :off_grid(_) => 1
    :bad_width(_) => 2
    :no_width(_) => 3
    :negative(_) => 4
    :zero(_) => 5
    :blank_link(_) => 6
    :padded_link(_) => 7
    :out_of_range(_) => 8
    :stranded(_) => 9
    :overlap(_, _) => 10
  }
}

// This is in half megahertz.
spec fn low_edge(slot: Slot) -> Int {
  2 * (slot.centre.mhz - (slot.guard?.mhz else 0)) - slot.width.mhz
}

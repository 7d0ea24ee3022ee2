// Decides what's wrong with the fields that a walk found.

import ./findings { Findings, fields_with_their_own_paths_differ }
import ./grid
import ./paths { printed }
import ./places { places_are_apart_when_channels_are, places_in }
import ./slots { Field, Link, Slot, share_spectrum, spans_overlap_when_slots_do }
import ./sweep { Pair }

pub type Problem =
  // The centre misses the 6.25 GHz grid that's anchored at 193.1 THz.
  | off_grid(centre: Field)
  // The width isn't a whole multiple of 12.5 GHz.
  | bad_width(width: Field)
  // The slots aren't apart, and their guarded intervals share more than a boundary point. `first`
  // comes first in the plan.
  | overlap(first: Slot, second: Slot)
  // No width applies to the centre, so it can't be checked for overlaps.
  | no_width(centre: Field)
  // A width or a guard is below zero, which shrinks its slots and could hide an overlap.
  | negative(field: Field)
  // A centre or a width is 0, as a blank cell often becomes. It hides the real value's overlaps.
  | zero(field: Field)
  // A link's name is empty or all white space, so it names no link.
  | blank_link(link: Link)
  // A name that isn't blank begins or ends with white space, so it won't match the one that's
  // meant.
  | padded_link(link: Link)
  // A centre other than 0 is outside 100 to 400 THz. It hides the real value's overlaps.
  | out_of_range(centre: Field)
  // A width or a guard is kept for a centre that's absent, while a centre beside it goes without.
  | stranded(field: Field)

Problem is Shown {
  fn text(self) -> Text {
    match self {
      :off_grid(centre) => "centre is off the 6.25 GHz grid: {centre}"
      :bad_width(width) => "width isn't a multiple of 12.5 GHz: {width}"
      :overlap(first, second) =>
        "slots overlap: ({first}) and ({second}){ending_for(first, second)}"
      :no_width(centre) => "centre has no width: {centre}"
      :negative(field) => "width or guard is negative: {field}"
      :zero(field) => "centre or width is zero: {field}"
      :blank_link(link) => "link is blank: {link}"
      :padded_link(link) => "link has white space at an end: {link}"
      :out_of_range(centre) => "centre is outside 100 to 400 THz: {centre}"
      :stranded(field) => "width or guard reaches no centre: {field}"
    }
  }
}

fn ending_for(first: Slot, second: Slot) -> Text {
  shared = first.links_shared_with(second)
  if shared.is_empty() { "" } else { " on {shared.map(name => printed(name)).join(", ")}" }
}

pub fn problems_in(found: Findings) -> List<Problem> {
  claim is_report_on(result, found) by {
    if found.has_no_path_twice() { fields_with_their_own_paths_differ(found) }
  }

  field_problems = joined(joined(grid_problems(found), gaps_in(found)), slips_in(found))
  joined(field_problems, overlaps_in(found))
}

// Keeps the longer list's memory, since either may hold millions of problems.
fn joined(take front: List<Problem>, take back: List<Problem>) -> List<Problem> {
  claim result == old front + old back

  if front.size >= back.size { return front + back }
  back.replace_range(0, 0, front)
  back
}

fn grid_problems(found: Findings) -> List<Problem> {
  claim every problem in result { problem is :off_grid(_) | :bad_width(_) }
  claim reports_off_grid_centres(result, found)
  claim reports_bad_widths(result, found)
  claim is_in_order(result)
  claim if found.has_no_path_twice() { result.all_distinct(problem => problem) } by {
    fields_with_their_own_paths_differ(found)
  }

  off_grid = found.channels.filter(channel => not grid.is_on_grid(channel.centre.mhz))
  bad_widths = found.widths.filter(width => not grid.is_whole_width(width.mhz))

  off_grid.map(channel => Problem.off_grid(channel.centre))
    + bad_widths.map(width => Problem.bad_width(width))
}

// Finds the values that are missing, or can't be used as they're written.
fn gaps_in(found: Findings) -> List<Problem> {
  claim every problem in result {
    problem is :no_width(_) | :negative(_) | :zero(_) | :blank_link(_)
  }

  claim reports_unusable_fields(result, found)
  claim reports_zeros(result, found)
  claim reports_blank_links(result, found)
  claim is_in_order(result)
  claim if found.has_no_path_twice() { result.all_distinct(problem => problem) } by {
    fields_with_their_own_paths_differ(found)
  }

  unsized = found.channels.filter(channel => channel.width is none)
  negative_widths = found.widths.filter(width => width.mhz < 0)
  negative_guards = found.guards.filter(guard => guard.mhz < 0)
  zero_centres = found.channels.filter(channel => channel.centre.mhz == 0)
  zero_widths = found.widths.filter(width => width.mhz == 0)
  blank_links = found.mentions.filter(mention => mention.link.name.is_blank())

  unsized.map(channel => Problem.no_width(channel.centre))
    + negative_widths.map(width => Problem.negative(width))
    + negative_guards.map(guard => Problem.negative(guard))
    + zero_centres.map(channel => Problem.zero(channel.centre))
    + zero_widths.map(width => Problem.zero(width))
    + blank_links.map(mention => Problem.blank_link(mention.link))
}

// Finds the values that can be used as they're written, but can't be what was meant.
fn slips_in(found: Findings) -> List<Problem> {
  claim every problem in result { problem is :padded_link(_) | :out_of_range(_) | :stranded(_) }
  claim reports_padded_links(result, found)
  claim reports_centres_out_of_range(result, found)
  claim reports_stranded_fields(result, found)
  claim is_in_order(result)
  claim if found.has_no_path_twice() { result.all_distinct(problem => problem) } by {
    fields_with_their_own_paths_differ(found)
  }

  padded_links = found.mentions.filter(mention => is_padded(mention.link.name))
  out_of_range = found.channels.filter(channel => {
    channel.centre.mhz != 0 and not grid.is_in_range(channel.centre.mhz)
  })

  stranded_widths = found.widths.filter(width => found.stranded.has(width))
  stranded_guards = found.guards.filter(guard => found.stranded.has(guard))

  padded_links.map(mention => Problem.padded_link(mention.link))
    + out_of_range.map(channel => Problem.out_of_range(channel.centre))
    + stranded_widths.map(width => Problem.stranded(width))
    + stranded_guards.map(guard => Problem.stranded(guard))
}

// `trim` only knows ASCII, and `unicode.trim` leaves the zero-width characters.
fn is_padded(name: Str) -> Bool {
  claim result == (not name.is_blank() and has_blank_end(name))

  if name.is_blank() { return false }
  var rest = name
  _ = rest.next_back()
  first = name.first_chars(1)
  last = name[rest.size..]
  proof utf8_chars_cut(name, rest.size)
  first.is_blank() or last.is_blank()
}

fn overlaps_in(found: Findings) -> List<Problem> {
  claim every problem in result { problem is :overlap(_, _) }
  claim reports_only_overlaps(result, found)
  claim reports_every_overlap(result, found)
  claim reports_no_overlap_twice(result, found)
  claim has_one_overlap_for_each_pair(result, found)
  claim is_in_order(result)

  channels = found.channels
  spans = channels.map(channel => channel.guarded_span())
  prove every i in 0..channels.size {
    every j in 0..channels.size { spans[i].overlaps(spans[j]) == meet(found, i, j) }
  } by {
    if found.slot_at(i) is some(a) and found.slot_at(j) is some(b) {
      spans_overlap_when_slots_do(a, b)
    }
  }

  if found.fibres.is_empty() and found.mentions.is_empty() {
    pairs = sweep.overlapping_pairs(spans)
    prove every pair in pairs {
      channels[pair.first].width is not none and channels[pair.second].width is not none
    }

    overlaps = pairs.map(pair => {
      Problem.overlap(channels[pair.first].slot([]), channels[pair.second].slot([]))
    })

    prove are_the_overlaps_at(pairs, overlaps, found)
    return overlaps
  }

  places = places_in(found)
  prove every i in 0..channels.size {
    every j in 0..channels.size {
      sweep.spans_clash(i, j, spans, places) == channels_clash(found, i, j)
    }
  } by {
    places_are_apart_when_channels_are(places[i], places[j], found, i, j)
  }

  pairs = sweep.clashing_pairs(spans, places)
  prove every pair in pairs {
    channels[pair.first].width is not none and channels[pair.second].width is not none
  }

  overlaps = pairs.map(pair => {
    Problem.overlap(
      channels[pair.first].slot(places[pair.first].link_names()),
      channels[pair.second].slot(places[pair.second].link_names()),
    )
  })

  prove are_the_overlaps_at(pairs, overlaps, found)
  overlaps
}

// The rules, in the spec's own numbers. They share no arithmetic with the code above.

pub spec fn is_report_on(problems: [Problem], found: Findings) -> Bool {
  reports_off_grid_centres(problems, found)
    and reports_bad_widths(problems, found)
    and reports_unusable_fields(problems, found)
    and reports_zeros(problems, found)
    and reports_blank_links(problems, found)
    and reports_padded_links(problems, found)
    and reports_centres_out_of_range(problems, found)
    and reports_stranded_fields(problems, found)
    and reports_only_overlaps(problems, found)
    and reports_every_overlap(problems, found)
    and reports_no_overlap_twice(problems, found)
    and has_one_overlap_for_each_pair(problems.filter(problem => problem is :overlap(_, _)), found)
    and is_in_order(problems)
    and (if found.has_no_path_twice() { problems.all_distinct(problem => problem) })
}

spec fn reports_off_grid_centres(problems: [Problem], found: Findings) -> Bool {
  every centre: Field {
    problems.has(:off_grid(centre))
      == (found.channels.any(channel => channel.centre == centre)
        and (centre.mhz - 193_100_000) % 6_250 != 0)
  }
}

spec fn reports_bad_widths(problems: [Problem], found: Findings) -> Bool {
  every width: Field {
    problems.has(:bad_width(width)) == (found.widths.has(width) and width.mhz % 12_500 != 0)
  }
}

spec fn reports_unusable_fields(problems: [Problem], found: Findings) -> Bool {
  every field: Field {
    is_unsized = found.channels.any(channel => channel.centre == field and channel.width is none)
    is_negative = field.mhz < 0 and (found.widths.has(field) or found.guards.has(field))
    problems.has(:no_width(field)) == is_unsized and problems.has(:negative(field)) == is_negative
  }
}

spec fn reports_zeros(problems: [Problem], found: Findings) -> Bool {
  every field: Field {
    is_centre = found.channels.any(channel => channel.centre == field)
    problems.has(:zero(field)) == (field.mhz == 0 and (is_centre or found.widths.has(field)))
  }
}

spec fn reports_blank_links(problems: [Problem], found: Findings) -> Bool {
  every link: Link {
    problems.has(:blank_link(link))
      == (found.mentions.any(mention => mention.link == link) and link.name.is_blank())
  }
}

spec fn reports_padded_links(problems: [Problem], found: Findings) -> Bool {
  every link: Link {
    is_padded = not link.name.is_blank() and has_blank_end(link.name)
    problems.has(:padded_link(link))
      == (found.mentions.any(mention => mention.link == link) and is_padded)
  }
}

spec fn has_blank_end(name: Str) -> Bool {
  chars = utf8_chars(name)
  chars.size > 0 and (is_blank_char(chars[0]) or is_blank_char(chars[chars.size - 1]))
}

spec fn reports_centres_out_of_range(problems: [Problem], found: Findings) -> Bool {
  every centre: Field {
    is_outside = centre.mhz != 0 and (centre.mhz < 100_000_000 or centre.mhz > 400_000_000)
    problems.has(:out_of_range(centre))
      == (found.channels.any(channel => channel.centre == centre) and is_outside)
  }
}

spec fn reports_stranded_fields(problems: [Problem], found: Findings) -> Bool {
  every field: Field { problems.has(:stranded(field)) == found.stranded.has(field) }
}

// The channels at these positions have to be reported as overlapping.
pub spec fn channels_clash(found: Findings, i: Int, j: Int) -> Bool {
  meet(found, i, j) and not found.are_apart(i, j)
}

spec fn meet(found: Findings, i: Int, j: Int) -> Bool {
  found.slot_at(i) is some(a) and found.slot_at(j) is some(b) and share_spectrum(a, b)
}

spec fn is_overlap_of(problem: Problem, found: Findings, i: Int, j: Int) -> Bool {
  problem is :overlap(a, b) and found.slot_at(i) == a and found.slot_at(j) == b
}

spec fn reports_only_overlaps(problems: [Problem], found: Findings) -> Bool {
  every problem in problems {
    if problem is :overlap(_, _) {
      any j in 0..found.channels.size {
        any i in 0..j {
          is_overlap_of(problem, found, i, j) and channels_clash(found, i, j)
        }
      }
    }
  }
}

spec fn reports_every_overlap(problems: [Problem], found: Findings) -> Bool {
  every j in 0..found.channels.size {
    every i in 0..j {
      if channels_clash(found, i, j) {
        any problem in problems { is_overlap_of(problem, found, i, j) }
      }
    }
  }
}

// This goes by the channels' positions, so it holds whatever their paths are.
spec fn has_one_overlap_for_each_pair(overlaps: [Problem], found: Findings) -> Bool {
  any pairs: List<Pair> { are_the_overlaps_at(pairs, overlaps, found) }
}

spec fn are_the_overlaps_at(pairs: [Pair], overlaps: [Problem], found: Findings) -> Bool {
  pairs.size == overlaps.size
    and pairs.all_distinct(pair => pair)
    and (every at, pair in pairs {
      pair.first < pair.second < found.channels.size
        and is_overlap_of(overlaps[at], found, pair.first, pair.second)
    })
    and (every second in 0..found.channels.size {
      every first in 0..second {
        pairs.has(Pair { first, second }) == channels_clash(found, first, second)
      }
    })
}

// A reader can only tell two slots apart by their paths and values.
spec fn reports_no_overlap_twice(problems: [Problem], found: Findings) -> Bool {
  if found.has_no_slot_twice() {
    every j in 0..problems.size {
      if problems[j] is :overlap(a, b) {
        every i in 0..j {
          problems[i] != :overlap(a, b) and problems[i] != :overlap(b, a)
        }
      }
    }
  }
}

spec fn is_in_order(problems: [Problem]) -> Bool {
  every j in 0..problems.size {
    every i in 0..j { may_come_before(problems[i], problems[j]) }
  }
}

// Problems go by their kind, and overlaps by where the lower of their guarded intervals starts.
spec fn may_come_before(earlier: Problem, later: Problem) -> Bool {
  if earlier is :overlap(a, b) and later is :overlap(c, d) {
    min(low_edge(a), low_edge(b)) <= min(low_edge(c), low_edge(d))
  } else {
    rank_of(earlier) <= rank_of(later)
  }
}

spec fn rank_of(problem: Problem) -> Int {
  match problem {
    :off_grid(_) => 1
    :bad_width(_) => 2
    :no_width(_) => 3
    :negative(_) => 4
    :zero(_) => 5
    :blank_link(_) => 6
    :padded_link(_) => 7
    :out_of_range(_) => 8
    :stranded(_) => 9
    :overlap(_, _) => 10
  }
}

// This is in half megahertz.
spec fn low_edge(slot: Slot) -> Int {
  2 * (slot.centre.mhz - (slot.guard?.mhz else 0)) - slot.width.mhz
}

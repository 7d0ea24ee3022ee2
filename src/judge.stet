// Decides what's wrong with the fields that a walk found. Each kind of problem has a function.

import ./findings { Findings, fields_with_their_own_paths_differ }
import ./grid
import ./overlaps { overlaps_in }
import ./problems { Problem }
import ./rules

pub fn problems_in(found: Findings) -> List<Problem> {
  claim rules.is_report_on(result, found) by {
    if found.has_no_path_twice() { fields_with_their_own_paths_differ(found) }
  }

  var problems = off_grid_centres(found)
  problems = joined(problems, bad_widths(found))
  problems = joined(problems, centres_with_no_width(found))
  problems = joined(problems, negative_fields(found))
  problems = joined(problems, zeros(found))
  problems = joined(problems, blank_links(found))
  problems = joined(problems, padded_links(found))
  problems = joined(problems, centres_out_of_range(found))
  problems = joined(problems, stranded_fields(found))
  prove every problem in problems { problem is not :overlap(_, _) }
  prove rules.is_in_order(problems)
  prove if found.has_no_field_twice() { problems.all_distinct(problem => problem) }

  overlaps = overlaps_in(found)
  prove (problems + overlaps).filter(problem => problem is :overlap(_, _)) == overlaps
  joined(problems, overlaps)
}

// Keeps the longer list's memory, since either may hold millions of problems.
fn joined(take front: List<Problem>, take back: List<Problem>) -> List<Problem> {
  claim result == old front + old back

  // This follows from the first claim, but the proof of `problems_in` is too slow without it.
  claim every problem: Problem {
    result.has(problem) == ((old front).has(problem) or (old back).has(problem))
  }

  if back.is_empty() { return front }
  if front.size >= back.size { return front + back }
  back.replace_range(0, 0, front)
  back
}

fn off_grid_centres(found: Findings) -> List<Problem> {
  claim rules.reports_off_grid_centres(result, found)
  claim every problem in result { problem is :off_grid(_) }
  claim if found.has_no_field_twice() { result.all_distinct(problem => problem) }

  off_grid = found.channels.filter(channel => not grid.is_on_grid(channel.centre.mhz))
  off_grid.map(channel => Problem.off_grid(channel.centre))
}

fn bad_widths(found: Findings) -> List<Problem> {
  claim rules.reports_bad_widths(result, found)
  claim every problem in result { problem is :bad_width(_) }
  claim if found.has_no_field_twice() { result.all_distinct(problem => problem) }

  bad = found.widths.filter(width => not grid.is_whole_width(width.mhz))
  bad.map(width => Problem.bad_width(width))
}

fn centres_with_no_width(found: Findings) -> List<Problem> {
  claim rules.reports_centres_with_no_width(result, found)
  claim every problem in result { problem is :no_width(_) }
  claim if found.has_no_field_twice() { result.all_distinct(problem => problem) }

  unsized = found.channels.filter(channel => channel.width is none)
  unsized.map(channel => Problem.no_width(channel.centre))
}

fn negative_fields(found: Findings) -> List<Problem> {
  claim rules.reports_negative_fields(result, found)
  claim every problem in result { problem is :negative(_) }
  claim if found.has_no_field_twice() { result.all_distinct(problem => problem) }

  widths = found.widths.filter(width => width.mhz < 0)
  guards = found.guards.filter(guard => guard.mhz < 0)
  widths.map(width => Problem.negative(width)) + guards.map(guard => Problem.negative(guard))
}

fn zeros(found: Findings) -> List<Problem> {
  claim rules.reports_zeros(result, found)
  claim every problem in result { problem is :zero(_) }
  claim if found.has_no_field_twice() { result.all_distinct(problem => problem) }

  channels = found.channels.filter(channel => channel.centre.mhz == 0)
  widths = found.widths.filter(width => width.mhz == 0)
  channels.map(channel => Problem.zero(channel.centre)) + widths.map(width => Problem.zero(width))
}

fn blank_links(found: Findings) -> List<Problem> {
  claim rules.reports_blank_links(result, found)
  claim every problem in result { problem is :blank_link(_) }
  claim if found.has_no_field_twice() { result.all_distinct(problem => problem) }

  blank = found.mentions.filter(mention => mention.link.name.is_blank())
  blank.map(mention => Problem.blank_link(mention.link))
}

fn padded_links(found: Findings) -> List<Problem> {
  claim rules.reports_padded_links(result, found)
  claim every problem in result { problem is :padded_link(_) }
  claim if found.has_no_field_twice() { result.all_distinct(problem => problem) }

  padded = found.mentions.filter(mention => is_padded(mention.link.name))
  padded.map(mention => Problem.padded_link(mention.link))
}

// `trim` only knows ASCII, and `unicode.trim` leaves the zero-width characters.
fn is_padded(name: Str) -> Bool {
  claim result == (not name.is_blank() and rules.has_blank_end(name))

  if name.is_blank() { return false }
  var rest = name
  _ = rest.next_back()
  first = name.first_chars(1)
  last = name[rest.size..]
  proof utf8_chars_cut(name, rest.size)
  first.is_blank() or last.is_blank()
}

fn centres_out_of_range(found: Findings) -> List<Problem> {
  claim rules.reports_centres_out_of_range(result, found)
  claim every problem in result { problem is :out_of_range(_) }
  claim if found.has_no_field_twice() { result.all_distinct(problem => problem) }

  outside = found.channels.filter(channel => is_out_of_range(channel.centre.mhz))
  outside.map(channel => Problem.out_of_range(channel.centre))
}

// These leave plenty of room around the optical bands, but not a factor of ten.
const lowest_centre_mhz = 100_000_000
const highest_centre_mhz = 400_000_000

// A centre of 0 is reported as a zero instead.
fn is_out_of_range(centre_mhz: Int) -> Bool {
  centre_mhz != 0 and not lowest_centre_mhz <= centre_mhz <= highest_centre_mhz
}

fn stranded_fields(found: Findings) -> List<Problem> {
  claim rules.reports_stranded_fields(result, found)
  claim every problem in result { problem is :stranded(_) }
  claim if found.has_no_field_twice() { result.all_distinct(problem => problem) }

  widths = found.widths.filter(width => found.stranded.has(width))
  guards = found.guards.filter(guard => found.stranded.has(guard))
  widths.map(width => Problem.stranded(width)) + guards.map(guard => Problem.stranded(guard))
}

// Decides what's wrong with the fields that a walk found.

import ./findings { Findings, fields_with_their_own_paths_differ }
import ./grid
import ./overlaps { overlaps_in }
import ./problems { Problem }
import ./rules

pub fn problems_in(found: Findings) -> List<Problem> {
  claim rules.is_report_on(result, found) by {
    if found.has_no_path_twice() { fields_with_their_own_paths_differ(found) }
  }

  field_problems = joined(joined(grid_problems(found), gaps_in(found)), slips_in(found))
  joined(field_problems, overlaps_in(found))
}

// Keeps the longer list's memory, since either may hold millions of problems.
fn joined(take front: List<Problem>, take back: List<Problem>) -> List<Problem> {
  claim result == old front + old back

  if front.size >= back.size { return front + back }
  back.replace_range(0, 0, front)
  back
}

fn grid_problems(found: Findings) -> List<Problem> {
  claim every problem in result { problem is :off_grid(_) | :bad_width(_) }
  claim rules.reports_off_grid_centres(result, found)
  claim rules.reports_bad_widths(result, found)
  claim rules.is_in_order(result)
  claim if found.has_no_path_twice() { result.all_distinct(problem => problem) } by {
    fields_with_their_own_paths_differ(found)
  }

  off_grid = found.channels.filter(channel => not grid.is_on_grid(channel.centre.mhz))
  bad_widths = found.widths.filter(width => not grid.is_whole_width(width.mhz))

  off_grid.map(channel => Problem.off_grid(channel.centre))
    + bad_widths.map(width => Problem.bad_width(width))
}

// Finds the values that are missing, or can't be used as they're written.
fn gaps_in(found: Findings) -> List<Problem> {
  claim every problem in result {
    problem is :no_width(_) | :negative(_) | :zero(_) | :blank_link(_)
  }

  claim rules.reports_unusable_fields(result, found)
  claim rules.reports_zeros(result, found)
  claim rules.reports_blank_links(result, found)
  claim rules.is_in_order(result)
  claim if found.has_no_path_twice() { result.all_distinct(problem => problem) } by {
    fields_with_their_own_paths_differ(found)
  }

  unsized = found.channels.filter(channel => channel.width is none)
  negative_widths = found.widths.filter(width => width.mhz < 0)
  negative_guards = found.guards.filter(guard => guard.mhz < 0)
  zero_centres = found.channels.filter(channel => channel.centre.mhz == 0)
  zero_widths = found.widths.filter(width => width.mhz == 0)
  blank_links = found.mentions.filter(mention => mention.link.name.is_blank())

  unsized.map(channel => Problem.no_width(channel.centre))
    + negative_widths.map(width => Problem.negative(width))
    + negative_guards.map(guard => Problem.negative(guard))
    + zero_centres.map(channel => Problem.zero(channel.centre))
    + zero_widths.map(width => Problem.zero(width))
    + blank_links.map(mention => Problem.blank_link(mention.link))
}

// Finds the values that can be used as they're written, but can't be what was meant.
fn slips_in(found: Findings) -> List<Problem> {
  claim every problem in result { problem is :padded_link(_) | :out_of_range(_) | :stranded(_) }
  claim rules.reports_padded_links(result, found)
  claim rules.reports_centres_out_of_range(result, found)
  claim rules.reports_stranded_fields(result, found)
  claim rules.is_in_order(result)
  claim if found.has_no_path_twice() { result.all_distinct(problem => problem) } by {
    fields_with_their_own_paths_differ(found)
  }

  padded_links = found.mentions.filter(mention => is_padded(mention.link.name))
  out_of_range = found.channels.filter(channel => {
    channel.centre.mhz != 0 and not grid.is_in_range(channel.centre.mhz)
  })

  stranded_widths = found.widths.filter(width => found.stranded.has(width))
  stranded_guards = found.guards.filter(guard => found.stranded.has(guard))

  padded_links.map(mention => Problem.padded_link(mention.link))
    + out_of_range.map(channel => Problem.out_of_range(channel.centre))
    + stranded_widths.map(width => Problem.stranded(width))
    + stranded_guards.map(guard => Problem.stranded(guard))
}

// `trim` only knows ASCII, and `unicode.trim` leaves the zero-width characters.
fn is_padded(name: Str) -> Bool {
  claim result == (not name.is_blank() and rules.has_blank_end(name))

  if name.is_blank() { return false }
  var rest = name
  _ = rest.next_back()
  first = name.first_chars(1)
  last = name[rest.size..]
  proof utf8_chars_cut(name, rest.size)
  first.is_blank() or last.is_blank()
}

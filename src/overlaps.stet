// Reports each pair of slots that overlap and aren't apart.

import ./findings { Findings }
import ./places { Place, places_are_apart_when_channels_are, places_in }
import ./problems { Problem }
import ./rules
import ./slots { Slot, spans_overlap_when_slots_do }
import ./sweep { Pair }

pub fn overlaps_in(found: Findings) -> List<Problem> {
  claim every problem in result { problem is :overlap(_, _) }
  claim rules.has_one_overlap_for_each_pair(result, found)
  claim rules.is_in_order(result)
  claim if found.has_no_field_twice() { result.all_distinct(problem => problem) }

  channels = found.channels
  spans = channels.map(channel => channel.guarded_span())
  prove every i in 0..channels.size {
    every j in 0..channels.size { spans[i].overlaps(spans[j]) == rules.meet(found, i, j) }
  } by {
    if found.slot_at(i) is some(a) and found.slot_at(j) is some(b) {
      spans_overlap_when_slots_do(a, b)
    }
  }

  places = places_if_needed(found)
  prove every i in 0..channels.size {
    every j in 0..channels.size {
      sweep.spans_clash(i, j, spans, places) == rules.channels_clash(found, i, j)
    }
  } by {
    if places is some(all) {
      places_are_apart_when_channels_are(all[i], all[j], found, i, j)
    }
  }

  pairs = sweep.clashing_pairs(spans, places)
  prove every pair in pairs {
    channels[pair.first].width is not none and channels[pair.second].width is not none
  }

  // The links are added afterward, since looking for them here slows down a plan that has none.
  var overlaps = pairs.map(pair => {
    Problem.overlap(channels[pair.first].slot(), channels[pair.second].slot())
  })

  if places is some(all) { add_links(edit overlaps, pairs, all) }
  prove rules.are_the_overlaps_at(pairs, overlaps, found)
  overlaps
}

// Nothing is apart in a plan that has no fibres and no links. Its report would be the same with
// places, but building them and sweeping by their groups would take more time and memory.
fn places_if_needed(found: Findings) -> List<Place>? {
  if found.fibres.is_empty() and found.mentions.is_empty() { none } else { places_in(found) }
}

fn add_links(edit overlaps: List<Problem>, pairs: [Pair], places: [Place]) {
  proved require overlaps.size == pairs.size
  proved require every pair in pairs { pair.first < pair.second < places.size }
  claim overlaps.size == pairs.size
  claim every at, pair in pairs {
    if (old overlaps)[at] is :overlap(first, second) {
      overlaps[at] is :overlap(a, b)
        and is_placed(a, first, places[pair.first])
        and is_placed(b, second, places[pair.second])
    }
  }

  for at, pair in pairs {
    if edit overlaps[at] is :overlap(first, second) {
      first.links = places[pair.first].link_names()
      second.links = places[pair.second].link_names()
    }
  }
}

spec fn is_placed(after: Slot, before: Slot, place: Place) -> Bool {
  after.links == place.links and after == Slot { ..before, links: after.links }
}

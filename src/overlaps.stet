// Reports each pair of slots that overlap and aren't apart.

import ./findings { Findings }
import ./places { places_are_apart_when_channels_are, places_in }
import ./problems { Problem }
import ./rules
import ./slots { spans_overlap_when_slots_do }
import ./sweep

pub fn overlaps_in(found: Findings) -> List<Problem> {
  claim every problem in result { problem is :overlap(_, _) }
  claim rules.has_one_overlap_for_each_pair(result, found)
  claim rules.is_in_order(result)
  claim if found.has_no_field_twice() { result.all_distinct(problem => problem) }

  channels = found.channels
  spans = channels.map(channel => channel.guarded_span())
  prove every i in 0..channels.size {
    every j in 0..channels.size { spans[i].overlaps(spans[j]) == rules.meet(found, i, j) }
  } by {
    if found.slot_at(i) is some(a) and found.slot_at(j) is some(b) {
      spans_overlap_when_slots_do(a, b)
    }
  }

  if found.fibres.is_empty() and found.mentions.is_empty() {
    pairs = sweep.overlapping_pairs(spans)
    prove every pair in pairs {
      channels[pair.first].width is not none and channels[pair.second].width is not none
    }

    overlaps = pairs.map(pair => {
      Problem.overlap(channels[pair.first].slot([]), channels[pair.second].slot([]))
    })

    prove rules.are_the_overlaps_at(pairs, overlaps, found)
    return overlaps
  }

  places = places_in(found)
  prove every i in 0..channels.size {
    every j in 0..channels.size {
      sweep.spans_clash(i, j, spans, places) == rules.channels_clash(found, i, j)
    }
  } by {
    places_are_apart_when_channels_are(places[i], places[j], found, i, j)
  }

  pairs = sweep.clashing_pairs(spans, places)
  prove every pair in pairs {
    channels[pair.first].width is not none and channels[pair.second].width is not none
  }

  overlaps = pairs.map(pair => {
    Problem.overlap(
      channels[pair.first].slot(places[pair.first].link_names()),
      channels[pair.second].slot(places[pair.second].link_names()),
    )
  })

  prove rules.are_the_overlaps_at(pairs, overlaps, found)
  overlaps
}

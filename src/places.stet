// Where in the network each channel is, and so which channels have to be compared.

import ./findings { Findings, Run, links_for }

// The fibres that a channel is in, from the innermost out, and the links that it's on, in the
// plan's order.
pub data Place { fibres: List<Run> = [], links: List<Str> = [] }

pub fn places_in(found: Findings) -> List<Place> {
  claim result.size == found.channels.size
  claim every at, place in result { is_place_of(place, found, at) }

  var places = List.filled(found.channels.size, Place {})
  for done, fibre in found.fibres {
    invariant every at, place in places {
      place.links.is_empty() and place.fibres == fibres_for(at, found.fibres[..done])
    }

    for next in fibre.start..fibre.end { places[next].fibres.push(fibre) }
  }

  for done, mention in found.mentions {
    invariant every at, place in places {
      place.fibres == fibres_for(at, found.fibres)
        and place.links == links_for(at, found.mentions[..done])
    }

    run = mention.channels else continue
    if mention.link.name.is_blank() { continue }
    for next in run.start..run.end {
      // The channels before `next` have been given this link already.
      invariant every at, place in places {
        place.fibres == fibres_for(at, found.fibres)
          and place.links
            == links_for(at, found.mentions[..if at < next { done + 1 } else { done }])
      }

      places[next].links.push(mention.link.name)
    }
  }

  places
}

pub spec fn is_place_of(place: Place, found: Findings, at: Int) -> Bool {
  place.fibres == fibres_for(at, found.fibres) and place.links == found.links_at(at)
}

spec fn fibres_for(at: Int, fibres: [Run]) -> List<Run> {
  fibres.filter(fibre => fibre.start <= at < fibre.end)
}

pub fn Place.is_apart_from(self, other: Place) -> Bool {
  claim result == places_are_apart(self, other)

  (@is_in_a_fibre_without(other) and other.is_in_a_fibre_without(self))
    or @has_separate_links_from(other)
}

fn Place.is_in_a_fibre_without(self, other: Place) -> Bool {
  others = Set.of(other.fibres)
  @fibres.any(fibre => not others.has(fibre))
}

fn Place.has_separate_links_from(self, other: Place) -> Bool {
  if @links.is_empty() or other.links.is_empty() { return false }
  others = Set.of(other.links)
  not @links.any(name => others.has(name))
}

pub fn Place.link_names(self) -> List<Text> {
  claim result == @links

  @links.map(name => copy name)
}

pub spec fn places_are_apart(a: Place, b: Place) -> Bool {
  ((any fibre in a.fibres { not b.fibres.has(fibre) })
      and (any fibre in b.fibres { not a.fibres.has(fibre) }))
    or (a.links.size > 0 and b.links.size > 0 and every name in a.links { not b.links.has(name) })
}

pub proof fn places_are_apart_when_channels_are(
  a: Place,
  b: Place,
  found: Findings,
  i: Int,
  j: Int,
) {
  require is_place_of(a, found, i), is_place_of(b, found, j)
  claim places_are_apart(a, b) == found.are_apart(i, j)
}

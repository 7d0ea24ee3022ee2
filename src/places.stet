// Where in the network each channel is, and so which channels have to be compared.

import ./findings { Findings, Run }

// The channel at position `at`, with the fibres that it's in, from the innermost out.
pub data Place { at: Size, fibres: List<Run> = [] }

pub fn places_in(found: Findings) -> List<Place> {
  var places = List.filled_by(found.channels.size, at => Place { at })
  for fibre in found.fibres {
    for at in fibre.start..fibre.end { places[at].fibres.push(fibre) }
  }

  places
}

pub fn Place.is_apart_from(self, other: Place) -> Bool {
  @fibres.any(fibre => not fibre.has(other.at)) and other.fibres.any(fibre => not fibre.has(@at))
}

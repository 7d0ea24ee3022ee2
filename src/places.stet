// Where in the network each channel is, and so which channels have to be compared.

import ./findings { Findings, Run }

// The channel at position `at`, with the fibres that it's in, from the innermost out, and the links
// that it's on, in the plan's order.
pub data Place { at: Size, fibres: List<Run> = [], links: List<Str> = [] }

pub fn places_in(found: Findings) -> List<Place> {
  var places = List.filled_by(found.channels.size, at => Place { at })
  for fibre in found.fibres {
    for at in fibre.start..fibre.end { places[at].fibres.push(fibre) }
  }

  for mention in found.mentions {
    if mention.channels is some(run) and not mention.link.name.is_blank() {
      for at in run.start..run.end { places[at].links.push(mention.link.name) }
    }
  }

  places
}

pub fn Place.is_apart_from(self, other: Place) -> Bool {
  (@has_fibre_without(other) and other.has_fibre_without(self)) or @has_separate_links_from(other)
}

fn Place.has_fibre_without(self, other: Place) -> Bool {
  @fibres.any(fibre => not fibre.has(other.at))
}

fn Place.has_separate_links_from(self, other: Place) -> Bool {
  if @links.is_empty() or other.links.is_empty() { return false }
  others = Set.of(other.links)
  not @links.any(name => others.has(name))
}

pub fn Place.link_names(self) -> List<Text> { @links.map(name => copy name) }

// Sorts channels into groups, so that each can look up those that it isn't apart from.
//
// Two channels that aren't apart are each in a group that the other looks in. The groups are narrow
// enough that the converse holds too, but only speed depends on that.

import ./findings { Run }
import ./places { Place }

// The channels that are right in a fibre, or in the fibres inside that. A fibre that's none is the
// whole plan.
pub type ByFibre = directly_in(Run?) | deeper_in(Run?)

pub type ByLink = all | on_no_link | on(Str)

pub data Group { fibre: ByFibre, link: ByLink }

pub fn groups_of(place: Place) -> List<Group> {
  groups_from(fibre_groups(place), link_groups(place))
}

pub fn groups_to_look_in(place: Place) -> List<Group> {
  groups_from(fibre_groups_to_look_in(place), link_groups_to_look_in(place))
}

fn fibre_groups(place: Place) -> List<ByFibre> {
  innermost = place.fibres.first() else return [:directly_in(none)]
  var groups: List<ByFibre> = [:directly_in(innermost), :deeper_in(none)]
  groups + place.fibres[1..].map(fibre => ByFibre.deeper_in(fibre))
}

fn fibre_groups_to_look_in(place: Place) -> List<ByFibre> {
  var groups: List<ByFibre> = [:deeper_in(place.fibres.first()), :directly_in(none)]
  groups + place.fibres.map(fibre => ByFibre.directly_in(fibre))
}

fn link_groups(place: Place) -> List<ByLink> {
  if place.links.is_empty() { return [:all, :on_no_link] }
  place.links.map(name => ByLink.on(name)) + [ByLink.all]
}

fn link_groups_to_look_in(place: Place) -> List<ByLink> {
  if place.links.is_empty() { return [:all] }
  place.links.map(name => ByLink.on(name)) + [ByLink.on_no_link]
}

fn groups_from(fibres: [ByFibre], links: [ByLink]) -> List<Group> {
  var groups = List<Group>()
  for fibre in fibres {
    for link in links { groups.push(Group { fibre, link }) }
  }

  groups
}

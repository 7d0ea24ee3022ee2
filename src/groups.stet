// Sorts channels into groups, so that each can look up those that it isn't apart from.
//
// Two channels that aren't apart are each in a group that the other looks in. The groups are narrow
// enough that the converse holds too, but only speed depends on that.

import ./findings { Run }
import ./places { Place, places_are_apart }

// The channels that are right in a fibre, or in the fibres inside that. A fibre that's none is the
// whole plan.
pub type ByFibre = directly_in(Run?) | deeper_in(Run?)

pub type ByLink = all | on_no_link | on(Str)

pub data Group { fibre: ByFibre, link: ByLink }

pub fn groups_of(place: Place) -> List<Group> {
  claim every group: Group {
    if is_in(place, group) { result.has(group) }
  }

  groups_from(fibre_groups(place), link_groups(place))
}

pub fn groups_to_look_in(place: Place) -> List<Group> {
  claim every group: Group {
    if looks_in(place, group) { result.has(group) }
  }

  groups_from(fibre_groups_to_look_in(place), link_groups_to_look_in(place))
}

fn fibre_groups(place: Place) -> List<ByFibre> {
  innermost = place.fibres.first() else return [:directly_in(none)]
  var groups: List<ByFibre> = [:directly_in(innermost), :deeper_in(none)]
  groups + place.fibres[1..].map(fibre => ByFibre.deeper_in(fibre))
}

fn fibre_groups_to_look_in(place: Place) -> List<ByFibre> {
  var groups: List<ByFibre> = [:deeper_in(place.fibres.first()), :directly_in(none)]
  groups + place.fibres.map(fibre => ByFibre.directly_in(fibre))
}

fn link_groups(place: Place) -> List<ByLink> {
  if place.links.is_empty() { return [:all, :on_no_link] }
  place.links.map(name => ByLink.on(name)) + [ByLink.all]
}

fn link_groups_to_look_in(place: Place) -> List<ByLink> {
  if place.links.is_empty() { return [:all] }
  place.links.map(name => ByLink.on(name)) + [ByLink.on_no_link]
}

fn groups_from(fibres: [ByFibre], links: [ByLink]) -> List<Group> {
  claim every group: Group {
    if fibres.has(group.fibre) and links.has(group.link) { result.has(group) }
  }

  var groups = List<Group>()
  for fibre in fibres {
    for link in links { groups.push(Group { fibre, link }) }
  }

  groups
}

pub spec fn is_in(place: Place, group: Group) -> Bool {
  by_fibre = match group.fibre {
    :directly_in(fibre) => fibre == place.fibres.first()
    :deeper_in(none) => place.fibres.size > 0
    :deeper_in(some(fibre)) => any at in 1..place.fibres.size { place.fibres[at] == fibre }
  }

  by_link = match group.link {
    :all => true
    :on_no_link => place.links.size == 0
    :on(name) => place.links.has(name)
  }

  by_fibre and by_link
}

pub spec fn looks_in(place: Place, group: Group) -> Bool {
  by_fibre = match group.fibre {
    :directly_in(none) => true
    :directly_in(some(fibre)) => place.fibres.has(fibre)
    :deeper_in(fibre) => fibre == place.fibres.first()
  }

  by_link = match group.link {
    :all => place.links.size == 0
    :on_no_link => place.links.size > 0
    :on(name) => place.links.has(name)
  }

  by_fibre and by_link
}

// A group in which one channel finds another, unless they're apart.
pub spec fn meeting_group(seeker: Place, sought: Place) -> Group {
  claim if not places_are_apart(seeker, sought) {
    looks_in(seeker, result) and is_in(sought, result)
  }

  is_within = every fibre in sought.fibres { seeker.fibres.has(fibre) }
  fibre: ByFibre = if is_within or seeker.fibres.first() == sought.fibres.first() {
    :directly_in(sought.fibres.first())
  } else {
    :deeper_in(seeker.fibres.first())
  }

  if seeker.links.size == 0 { return Group { fibre, link: :all } }
  at = seeker.links.find_where(name => sought.links.has(name))
    else return Group { fibre, link: :on_no_link }
  Group { fibre, link: :on(seeker.links[at]) }
}

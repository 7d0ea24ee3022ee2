// Refuses a type if some mark in it would be ignored, or could be read in two ways.

part of walk

// Where a field or a case is declared, which is where its refusal is shown.
type SourcePosition = type_parts.Place

// A walk names these constants for each type that it meets, so a refusal stops the user's build.
const vetted_plan<T: Plan>: () = vet_plan<T>()
const vetted_record<R: record of Plan>: () = vet_record<R>()
const vetted_variant<V: Plan + variant of Plan>: () = vet_variant<V>()
const vetted_key<K: Plan>: () = vet_key<K>()

// Otherwise a plan whose marks were forgotten would always be clean.
fn vet_plan<T: Plan>() {
  contents = contents_of<T>()
  if not contents.marks.has(:centre) {
    fail Refused {
      message: "The plan has no centres. Mark one, as in `Channel is Plan \{ frequency as :centre }`.{unused_mark_in(contents)}",
    }
  }
}

fn vet_record<R: record of Plan>() {
  var offered = Set<Mark>()
  for part<F> in R {
    vet_part<F>(part_path(R.facts.name, part.name, part.index), part.place, part.note, edit offered)
  }
}

fn vet_variant<V: Plan + variant of Plan>() {
  for case in V {
    name = "{V.facts.name}.{case.name}"
    if case.note is not none and case.size != 1 {
      fail refusal(name, case.place, "is marked, so it has to hold exactly one value.")
    }

    var offered = Set<Mark>(), contents = Contents {}
    for part<F> in case {
      vet_part<F>(name, case.place, case.note, edit offered)
      contents.add_part(contents_of<F>(), name, case.note)
    }

    if holds_centres<V> and not contents.marks.has(:centre) {
      if not offered.is_empty() {
        fail refusal(
          name,
          case.place,
          "has a width or a guard, but the centres are in other cases.",
        )
      }

      if contents.marks.has(:link) {
        fail refusal(
          name,
          case.place,
          "has a link, but the centres are in other cases.{unused_mark_in(contents)}",
        )
      }
    }
  }
}

fn vet_key<K: Plan>() {
  contents = contents_of<K>()
  if not contents.marks.is_empty() {
    fail Refused {
      message: "A Map's keys aren't checked, so they can't have marked fields. Use a List.{unused_mark_in(contents)}",
    }
  }
}

// `offered` says whether the earlier parts give their owner a width or a guard to apply.
fn vet_part<F: Plan>(name: Str, at: SourcePosition, mark: Mark?, edit offered: Set<Mark>) {
  var contents = contents_of<F>()
  if mark is some(own) {
    if unmet_need<F>(own, contents) is some(need) { fail refusal(name, at, need) }
    contents.marks.add(own)
  }

  // A part that holds centres keeps its widths and guards for those.
  if contents.marks.has(:centre) { return }
  for offer in contents.marks {
    // Links add up. A field that's marked as fibres and has no centres is refused by its own name.
    if offer is :link | :fibres { continue }
    if contents.is_collection() {
      fail refusal(
        name,
        at,
        "is a collection of {offer}s with no centres, so it's unclear which applies.",
      )
    }

    if offered.has(offer) {
      fail refusal(name, at, "is a second {offer}, so it's unclear which applies.")
    }

    offered.add(offer)
  }
}

// Returns what a field with this mark has to hold, if it doesn't.
fn unmet_need<F: Plan>(mark: Mark, contents: Contents) -> Text? {
  match mark {
    :centre | :width | :guard => if contents.leaf is not :megahertz_or_name {
      return "is marked as a {mark}, so it has to hold whole megahertz, in an Int, i32, u32, i16 or u16."
    }
    :fibres => if not (contents.is_collection() and contents.marks.has(:centre)) {
      return "is marked as fibres, so it has to be a collection of parts that can hold centres."
    } else if not has_room_for_two_per_item<F>() {
      return "is marked as fibres, but an item can't hold two centres, so the mark would turn off their overlaps. If the items share a fibre, remove the mark. If they don't, make each a list of channels."
    }
    :link => if contents.nesting is :in_map {
      return "is marked as a link, but a Map's names could be its keys or its values. Mark a list of the names instead, or leave the Map unmarked and make its values records that mark their own names."
    } else if contents.leaf is :unmarkable {
      return "is marked as a link, so it has to hold text or a whole number, or a collection of them."
    }
  }

  none
}

// Ends a refusal of a whole type by naming the link or the fibres in it, if it has any.
fn unused_mark_in(contents: Contents) -> Text {
  contents.reuse_field.map(name => " The mark on `{name}` would apply to no centre.") else ""
}

fn refusal(name: Str, at: SourcePosition, reason: Str) -> Refused {
  Refused { message: "`{name}` {reason}", at }
}

// Goes through a plan of any type, and collects its marked fields with their paths.

part leaves, survey, vet

import type_parts { Array, Optional, Place, Read, Refused, Slice }
import ./findings { Findings }
import ./paths { entry_path, item_path, labels_for, part_path, printed }
import ./slots { Field, Link }

// What a field of a plan holds.
pub type Mark =
  // These three are in whole megahertz.
  | centre
  | width
  | guard
  // A collection whose items are separate fibres, which may use the same frequencies.
  | fibres
  // The name or number of a link that the record's slots are on, or a collection of them that
  // isn't a Map.
  | link

// A plan, or any part of one. A record marks its fields in a line such as
// `Channel is Plan { frequency as :centre, slot as :width }`.
//
// The members mustn't have defaults. Those would answer for a record that has a line but doesn't
// lend its private fields, and its channels would go unchecked.
pub trait Plan reads {
  note Mark

  else "Say `may read` in its line if it has private fields, or `skip` the field that holds it."

  // Adds the value's centres to `found`, and returns any width or guard for the record around it to
  // apply. `mark` is that of the field that the value is in.
  internal walk(self, mark: Mark?, path: Str, edit found: Findings) -> Sizing uses nothing

  // Says what values of the type can hold. `seen` has the types that the survey has already
  // counted, so that it ends on a type that contains itself.
  internal survey(edit seen: Seen) -> Contents uses nothing
}

// A width and a guard that haven't been given to any centres yet.
type Sizing { width: Field? = none, guard: Field? = none }

// A type that could give two widths or two guards at once is refused, so nothing is overwritten.
fn Sizing.add(edit self, take other: Sizing) {
  if other.width is some(width) { @width = width }
  if other.guard is some(guard) { @guard = guard }
}

// How many channels, links and idle fields there were when the walk went into a part of the plan.
type Start { channel: Size, mention: Size, idle: Size }

fn start_in(found: Findings) -> Start {
  Start { channel: found.channels.size, mention: found.mentions.size, idle: found.idle.size }
}

// Applies these, and the links that were found since `start`, to the centres inside an Owner. A
// type that can't hold centres, such as a band's settings, leaves them for its own owner to apply.
// That goes by the type and not the value, so that an empty band's guard doesn't spread to other
// bands. `marks_centre` says whether one of the Owner's own fields is marked as a centre.
fn settle<Owner: Plan>(
  take sizing: Sizing,
  start: Start,
  marks_centre: Bool,
  edit found: Findings,
) -> Sizing {
  if not holds_centres<Owner> { return sizing }
  if holds_links<Owner> { found.apply_links(start.mention, start.channel) }
  if marks_centre and found.channels.size == start.channel {
    if sizing.width is some(width) { found.add_idle(:width(width)) }
    if sizing.guard is some(guard) { found.add_idle(:guard(guard)) }
    return Sizing {}
  }

  if sizing.width is some(width) { found.add_width(width, start.channel) }
  if sizing.guard is some(guard) { found.add_guard(guard, start.channel) }
  found.judge_idle(start.idle, start.channel)
  Sizing {}
}

// A part with no mark on it or in it is left alone, since it may be far larger than the channels.
fn needs_walk<Part: Plan>(mark: Mark?) -> Bool { mark is not none or holds_marks<Part> }

pub fn findings_of<T: Plan>(plan: T) -> Findings {
  _ = vetted_plan<T>
  var found = Findings.new()
  _ = plan.walk(none, "", edit found)
  found
}

every record of Plan is Plan {
  fn walk(self, _mark: Mark?, path: Str, edit found: Findings) -> Sizing {
    _ = vetted_record<Self>
    start = start_in(found)
    var sizing = Sizing {}, marks_centre = false
    for part<F> in Self {
      if part.note is :centre { marks_centre = true }
      if needs_walk<F>(part.note) {
        sizing.add(self[part].walk(part.note, part_path(path, part.name, part.index), edit found))
      }
    }

    settle<Self>(sizing, start, marks_centre, edit found)
  }

  fn survey(edit seen: Seen) -> Contents {
    if seen.meet(Self.facts.full_name) is some(room) { return Contents { room } }
    var contents = Contents {}
    for part<F> in Self {
      name = part_path(Self.facts.name, part.name, part.index)
      contents.add_part(F.survey(edit seen), name, part.note)
    }

    seen.finish(Self.facts.full_name, contents)
  }
}

every variant of Plan is Plan {
  fn walk(self, _mark: Mark?, path: Str, edit found: Findings) -> Sizing {
    _ = vetted_variant<Self>
    start = start_in(found)
    var sizing = Sizing {}
    match self {
      for case(values) => {
        case_path = part_path(path, case.name, case.index)
        for part<F> in case {
          is_only_value = case.size == 1 and part.name.is_empty()
          value_path = if is_only_value {
            case_path
          } else {
            part_path(case_path, part.name, part.index)
          }

          if needs_walk<F>(case.note) {
            sizing.add(values[part].walk(case.note, value_path, edit found))
          }
        }
      }
    }

    // A case that's marked as a centre holds nothing else, so it has no width or guard to strand.
    settle<Self>(sizing, start, marks_centre: false, edit found)
  }

  fn survey(edit seen: Seen) -> Contents {
    if seen.meet(Self.facts.full_name) is some(room) { return Contents { room } }
    var contents = Contents {}
    for case in Self {
      name = "{Self.facts.name}.{case.name}"
      var values = Contents {}
      for part<F> in case { values.add_part(F.survey(edit seen), name, case.note) }
      contents.add_case(values)
    }

    seen.finish(Self.facts.full_name, contents)
  }
}

// A refined or distinct type, a Box or a Frozen adds nothing to the path.
every wrapper of Plan is Plan {
  fn walk(self, mark: Mark?, path: Str, edit found: Findings) -> Sizing {
    var sizing = Sizing {}
    for part in Self { sizing.add(self[part].walk(mark, path, edit found)) }
    sizing
  }

  fn survey(edit seen: Seen) -> Contents {
    if seen.meet(Self.facts.full_name) is some(room) { return Contents { room } }
    var contents = Contents {}
    for part<F> in Self { contents = F.survey(edit seen) }
    seen.finish(Self.facts.full_name, contents)
  }
}

Optional<T: Plan> is Plan {
  fn walk(self, mark: Mark?, path: Str, edit found: Findings) -> Sizing {
    if self is some(value) { value.walk(mark, path, edit found) } else { Sizing {} }
  }

  fn survey(edit seen: Seen) -> Contents { T.survey(edit seen) }
}

Read<T: Plan> is Plan {
  fn walk(self, mark: Mark?, path: Str, edit found: Findings) -> Sizing {
    T.walk(self, mark, path, edit found)
  }

  fn survey(edit seen: Seen) -> Contents { T.survey(edit seen) }
}

List<T: Plan> is Plan {
  fn walk(self, mark: Mark?, path: Str, edit found: Findings) -> Sizing {
    walk_items(self, mark, path, edit found)
  }

  fn survey(edit seen: Seen) -> Contents { T.survey(edit seen).collected() }
}

Slice<T: Plan> is Plan {
  fn walk(self, mark: Mark?, path: Str, edit found: Findings) -> Sizing {
    walk_items(self, mark, path, edit found)
  }

  fn survey(edit seen: Seen) -> Contents { T.survey(edit seen).collected() }
}

Array<T: Plan, n> is Plan {
  fn walk(self, mark: Mark?, path: Str, edit found: Findings) -> Sizing {
    walk_items(self, mark, path, edit found)
  }

  fn survey(edit seen: Seen) -> Contents { T.survey(edit seen).collected(up_to_two(n)) }
}

Deque<T: Plan> is Plan {
  fn walk(self, mark: Mark?, path: Str, edit found: Findings) -> Sizing {
    for at, item in self { walk_item(item, mark, item_path(path, at), edit found) }
    Sizing {}
  }

  fn survey(edit seen: Seen) -> Contents { T.survey(edit seen).collected() }
}

Set<T: Plan + Copy> is Plan {
  fn walk(self, mark: Mark?, path: Str, edit found: Findings) -> Sizing {
    walk_items(@keys(), mark, path, edit found)
  }

  fn survey(edit seen: Seen) -> Contents { T.survey(edit seen).collected() }
}

Map<K: Plan + Shown + Copy, V: Plan> is Plan {
  fn walk(self, mark: Mark?, path: Str, edit found: Findings) -> Sizing {
    _ = vetted_key<K>
    for at, label in labels_for(@map((key, _) => printed(key))) {
      walk_item(@value_at(at), mark, entry_path(path, label), edit found)
    }

    Sizing {}
  }

  fn survey(edit seen: Seen) -> Contents {
    Contents { ..V.survey(edit seen).collected(), is_map: true }
  }
}

fn walk_items<T: Plan>(items: [T], mark: Mark?, path: Str, edit found: Findings) -> Sizing {
  for at, item in items { walk_item(item, mark, item_path(path, at), edit found) }
  Sizing {}
}

// `mark` is the collection's. `fibres` stops here, so that it isn't for an inner collection too.
fn walk_item<T: Plan>(item: T, mark: Mark?, path: Str, edit found: Findings) {
  start = start_in(found)
  is_fibre = mark is :fibres
  _ = item.walk(if is_fibre { none } else { mark }, path, edit found)
  if is_fibre { found.add_fibre(start.channel) }
  found.forget_idle(start.idle)
}

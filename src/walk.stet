// Goes through a plan of any type, and collects its marked fields with their paths.

part leaves, survey, vet

import type_parts { Array, Optional, Read, Refused, Slice }
import ./findings { Findings }
import ./paths { entry_path, item_path, labels_for, part_path, printed }
import ./slots { Field, Link }
import ./walker { Scope, Sizing, Start, Walker }

// What a field of a plan holds.
pub type Mark =
  // These three are in whole megahertz.
  | centre
  | width
  | guard
  // A collection whose items are separate fibres, which may use the same frequencies.
  | fibres
  // The name or number of a link that the record's slots are on, or a collection of them that
  // isn't a Map.
  | link

// A plan, or any part of one. A record marks its fields in a line such as
// `Channel is Plan { frequency as :centre, slot as :width }`.
//
// The members mustn't have defaults. Those would answer for a record that has a line but doesn't
// lend its private fields, and its channels would go unchecked.
pub trait Plan reads {
  note Mark

  else "Say `may read` in its line if it has private fields, or `skip` the field that holds it."

  // Adds the value's centres and links to `walker`, and returns any width or guard for the record
  // around it to apply. `mark` is that of the field that the value is in.
  internal walk(self, mark: Mark?, path: Str, edit walker: Walker) -> Sizing uses nothing

  // Says what values of the type can hold. `seen` has the types that the survey has already met.
  internal survey(edit seen: Seen) -> Contents uses nothing
}

// Gives a width and a guard, and the links that were found since `start`, to the centres inside an
// Owner. A type that can't hold centres, such as a band's settings, leaves them for its own owner.
// That goes by the type and not the value, so that an empty band's guard doesn't spread to other
// bands.
fn settle<Owner: Plan>(
  scope: Scope,
  start: Start,
  take sizing: Sizing,
  edit walker: Walker,
) -> Sizing {
  if not holds_centres<Owner> { return sizing }
  if holds_links<Owner> { walker.apply_links(start) }
  walker.leave(scope, start, sizing)
  Sizing {}
}

fn scope_of<R: record of Plan>() -> Scope {
  for part in R {
    if part.note is :centre { return :centre_record }
  }

  :outer_record
}

// A part with no mark on it or in it is left alone, since it may be far larger than the channels.
fn needs_walk<Part: Plan>(mark: Mark?) -> Bool { mark is not none or holds_marks<Part> }

pub fn findings_of<T: Plan>(plan: T) -> Findings {
  _ = vetted_plan<T>
  var walker = Walker.new()
  _ = plan.walk(none, "", edit walker)
  walker.into_findings()
}

every record of Plan is Plan {
  fn walk(self, _mark: Mark?, path: Str, edit walker: Walker) -> Sizing {
    _ = vetted_record<Self>
    start = walker.start()
    var sizing = Sizing {}
    for part<F> in Self {
      if needs_walk<F>(part.note) {
        sizing.add(self[part].walk(part.note, part_path(path, part.name, part.index), edit walker))
      }
    }

    settle<Self>(scope_of<Self>(), start, sizing, edit walker)
  }

  fn survey(edit seen: Seen) -> Contents {
    survey_once(Self.facts.full_name, edit seen, (edit inner) => {
      var contents = Contents {}
      for part<F> in Self {
        name = part_path(Self.facts.name, part.name, part.index)
        contents.add_part(F.survey(edit inner), name, part.note)
      }

      contents
    })
  }
}

every variant of Plan is Plan {
  fn walk(self, _mark: Mark?, path: Str, edit walker: Walker) -> Sizing {
    _ = vetted_variant<Self>
    start = walker.start()
    var sizing = Sizing {}
    match self {
      for case(values) => {
        case_path = part_path(path, case.name, case.index)
        for part<F> in case {
          is_only_value = case.size == 1 and part.name.is_empty()
          value_path = if is_only_value {
            case_path
          } else {
            part_path(case_path, part.name, part.index)
          }

          if needs_walk<F>(case.note) {
            sizing.add(values[part].walk(case.note, value_path, edit walker))
          }
        }
      }
    }

    // A case that's marked as a centre holds nothing else, so it has no width or guard to strand.
    settle<Self>(:outer_record, start, sizing, edit walker)
  }

  fn survey(edit seen: Seen) -> Contents {
    survey_once(Self.facts.full_name, edit seen, (edit inner) => {
      var contents = Contents {}
      for case in Self {
        name = "{Self.facts.name}.{case.name}"
        var values = Contents {}
        for part<F> in case { values.add_part(F.survey(edit inner), name, case.note) }
        contents.add_case(values)
      }

      contents
    })
  }
}

// A refined or distinct type, a Box or a Frozen adds nothing to the path.
every wrapper of Plan is Plan {
  fn walk(self, mark: Mark?, path: Str, edit walker: Walker) -> Sizing {
    var sizing = Sizing {}
    for part in Self { sizing.add(self[part].walk(mark, path, edit walker)) }
    sizing
  }

  fn survey(edit seen: Seen) -> Contents {
    survey_once(Self.facts.full_name, edit seen, (edit inner) => {
      var contents = Contents {}
      for part<F> in Self { contents = F.survey(edit inner) }
      contents
    })
  }
}

Optional<T: Plan> is Plan {
  fn walk(self, mark: Mark?, path: Str, edit walker: Walker) -> Sizing {
    if self is some(value) { value.walk(mark, path, edit walker) } else { Sizing {} }
  }

  fn survey(edit seen: Seen) -> Contents { T.survey(edit seen) }
}

Read<T: Plan> is Plan {
  fn walk(self, mark: Mark?, path: Str, edit walker: Walker) -> Sizing {
    T.walk(self, mark, path, edit walker)
  }

  fn survey(edit seen: Seen) -> Contents { T.survey(edit seen) }
}

List<T: Plan> is Plan {
  fn walk(self, mark: Mark?, path: Str, edit walker: Walker) -> Sizing {
    walk_items(self, mark, path, edit walker)
  }

  fn survey(edit seen: Seen) -> Contents { T.survey(edit seen).collected() }
}

Slice<T: Plan> is Plan {
  fn walk(self, mark: Mark?, path: Str, edit walker: Walker) -> Sizing {
    walk_items(self, mark, path, edit walker)
  }

  fn survey(edit seen: Seen) -> Contents { T.survey(edit seen).collected() }
}

Array<T: Plan, n> is Plan {
  fn walk(self, mark: Mark?, path: Str, edit walker: Walker) -> Sizing {
    walk_items(self, mark, path, edit walker)
  }

  fn survey(edit seen: Seen) -> Contents { T.survey(edit seen).collected(up_to_two(n)) }
}

Deque<T: Plan> is Plan {
  fn walk(self, mark: Mark?, path: Str, edit walker: Walker) -> Sizing {
    for at, item in self { walk_item(item, mark, item_path(path, at), edit walker) }
    Sizing {}
  }

  fn survey(edit seen: Seen) -> Contents { T.survey(edit seen).collected() }
}

Set<T: Plan + Copy> is Plan {
  fn walk(self, mark: Mark?, path: Str, edit walker: Walker) -> Sizing {
    walk_items(@keys(), mark, path, edit walker)
  }

  fn survey(edit seen: Seen) -> Contents { T.survey(edit seen).collected() }
}

Map<K: Plan + Shown + Copy, V: Plan> is Plan {
  fn walk(self, mark: Mark?, path: Str, edit walker: Walker) -> Sizing {
    _ = vetted_key<K>
    for at, label in labels_for(@map((key, _) => printed(key))) {
      walk_item(@value_at(at), mark, entry_path(path, label), edit walker)
    }

    Sizing {}
  }

  fn survey(edit seen: Seen) -> Contents {
    Contents { ..V.survey(edit seen).collected(), nesting: :in_map }
  }
}

fn walk_items<T: Plan>(items: [T], mark: Mark?, path: Str, edit walker: Walker) -> Sizing {
  for at, item in items { walk_item(item, mark, item_path(path, at), edit walker) }
  Sizing {}
}

// `mark` is the collection's. `fibres` stops here, so that it isn't for an inner collection too.
fn walk_item<T: Plan>(item: T, mark: Mark?, path: Str, edit walker: Walker) {
  start = walker.start()
  is_fibre = mark is :fibres
  _ = item.walk(if is_fibre { none } else { mark }, path, edit walker)
  if is_fibre { walker.add_fibre(start) }
  walker.leave_item(start)
}

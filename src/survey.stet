// What a plan's type can hold, whatever its value. It's worked out when the program is built.

part of walk

type Contents {
  // The marks on the fields inside it, at any depth.
  marks: Set<Mark> = Set(),
  // The first field inside it that's marked as a link or as fibres, for a refusal to name.
  reuse_field: Text? = none,
  // These two decide which marks a field of this type may have.
  leaf: Leaf = :unmarkable,
  nesting: Nesting = :single,
  room: Room = Room {},
}

// What a mark would come to, once it had gone through any optionals, wrappers and collections.
type Leaf = megahertz_or_name | name_only | unmarkable

// What it would go through on the way, apart from optionals and wrappers.
type Nesting =
  | single
  // One or more collections, of which none is a Map.
  | in_collection
  // A Map, and perhaps other collections too.
  | in_map

fn Contents.is_collection(self) -> Bool { @nesting is not :single }

// 2 stands for two or more.
type Few = Int where 0 <= it <= 2

fn up_to_two(count: Size) -> Few { min(count, 2) }

// The most centres that a value can hold at once. It's only needed to vet the mark `fibres`.
type Room {
  centres: Few = 0,
  // These are the centres that it would hold if its field were marked as a centre. That's a count,
  // and doesn't say whether the mark is allowed: an `[Int; 0]` holds none, but may have it.
  centres_if_marked: Few = 0,
  // If it's a collection, these are the centres in one item.
  centres_per_item: Few = 0,
}

fn Contents.collected(take self, items: Few = 2) -> Contents {
  room = Room {
    centres: up_to_two(items * @room.centres),
    centres_if_marked: up_to_two(items * @room.centres_if_marked),
    centres_per_item: @room.centres,
  }

  Contents { ..self, nesting: if @nesting is :in_map { :in_map } else { :in_collection }, room }
}

fn Contents.add_part(edit self, part: Contents, name: Str, mark: Mark?) {
  @marks.add_all(part.marks)
  if mark is some(own) { @marks.add(own) }
  if @reuse_field is none {
    @reuse_field = if mark is :link | :fibres { copy name } else { part.reuse_field }
  }

  centres = if mark is :centre { part.room.centres_if_marked } else { part.room.centres }
  @room.centres = up_to_two(@room.centres + centres)
}

// A variant holds just one of its cases at a time.
fn Contents.add_case(edit self, values: Contents) {
  @marks.add_all(values.marks)
  if @reuse_field is none { @reuse_field = values.reuse_field }
  @room.centres = max(@room.centres, values.room.centres)
}

// The records, variants and wrappers that a survey has met, by their full names.
type Seen = Map<Text, Visit>

// `room` is the most that has been found so far. A survey may take several rounds to find it all.
type Visit { room: Room = Room {}, is_in_this_round: Bool = false }

// Surveys a type's parts, unless this round has met the type already. So a survey ends even on a
// type that contains itself. A second meeting has no new marks to add, but it does add room, as
// when a record has two fields of one type.
fn survey_once(name: Str, edit seen: Seen, survey_parts: fn(edit Seen) -> Contents) -> Contents {
  edit visit = seen.get_or_insert(name, Visit {})
  if visit.is_in_this_round { return Contents { room: visit.room } }
  visit.is_in_this_round = true

  contents = survey_parts(edit seen)
  seen[name] = Visit { room: contents.room, is_in_this_round: true }
  contents
}

fn contents_of<T: Plan>() -> Contents {
  var seen = Seen()
  T.survey(edit seen)
}

// A type that contains itself may have more room each time round its loop, so the survey is
// repeated until it finds no more. A type has three counts, and each can only grow twice.
fn has_room_for_two_per_item<Collection: Plan>() -> Bool {
  var seen = Seen()
  var room = Collection.survey(edit seen).room
  for _ in 0..6 * seen.size {
    last_round = copy seen
    for _, edit visit in seen { visit.is_in_this_round = false }
    room = Collection.survey(edit seen).room
    if room.centres_per_item == 2 or seen == last_round { break }
  }

  room.centres_per_item == 2
}

const holds_marks<T: Plan>: Bool = not contents_of<T>().marks.is_empty()
const holds_centres<T: Plan>: Bool = contents_of<T>().marks.has(:centre)
const holds_links<T: Plan>: Bool = contents_of<T>().marks.has(:link)

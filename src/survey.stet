// What a plan's type can hold, whatever its value. It's worked out when the program is built.

part of walk

type Contents {
  // The marks on the fields inside it, at any depth.
  marks: Set<Mark> = Set(),
  // It's an integer that can hold megahertz, perhaps inside optionals, wrappers or collections.
  is_integer: Bool = false,
  // In the same way, it's text or a whole number, which can name a link.
  is_name: Bool = false,
  // It's a collection, perhaps inside optionals or wrappers.
  is_collection: Bool = false,
  // It's a Map, perhaps inside optionals, wrappers or collections.
  is_map: Bool = false,
  // The first field inside it that's marked as a link or as fibres, for a refusal to name.
  reuse_field: Text? = none,
  // One survey may find too little for a type that contains itself. See
  // `has_room_for_two_per_item`.
  room: Room = Room {},
}

// 2 stands for two or more.
type Few = Int where 0 <= it <= 2

fn up_to_two(count: Size) -> Few { min(count, 2) }

// The most that a value can hold at once.
type Room {
  centres: Few = 0,
  // These are the centres that it would hold if it were marked as a centre.
  integers: Few = 0,
  // If it's a collection, these are the centres in one item.
  centres_per_item: Few = 0,
}

fn Contents.collected(take self, items: Few = 2) -> Contents {
  room = Room {
    centres: up_to_two(items * @room.centres),
    integers: up_to_two(items * @room.integers),
    centres_per_item: @room.centres,
  }

  Contents { ..self, is_collection: true, room }
}

fn Contents.add_part(edit self, part: Contents, name: Str, mark: Mark?) {
  @marks.add_all(part.marks)
  if mark is some(own) { @marks.add(own) }
  if @reuse_field is none {
    @reuse_field = if mark is :link | :fibres { copy name } else { part.reuse_field }
  }

  centres = if mark is :centre { part.room.integers } else { part.room.centres }
  @room.centres = up_to_two(@room.centres + centres)
}

// A variant holds just one of its cases at a time.
fn Contents.add_case(edit self, values: Contents) {
  @marks.add_all(values.marks)
  if @reuse_field is none { @reuse_field = values.reuse_field }
  @room.centres = max(@room.centres, values.room.centres)
}

// The types that this survey has met, by name, and the most room that has been found in each.
type Seen { names: Set<Text> = Set(), rooms: Map<Text, Room> = Map() }

// Returns the room that's known of a type if it has been met before, and otherwise none.
fn Seen.meet(edit self, name: Str) -> Room? {
  if @names.has(name) { return @rooms.get(name) else Room {} }
  @names.add(name)
  none
}

fn Seen.finish(edit self, name: Str, take contents: Contents) -> Contents {
  @rooms[name] = contents.room
  contents
}

fn contents_of<T: Plan>() -> Contents {
  var seen = Seen {}
  T.survey(edit seen)
}

// A type that contains itself may have more room each time round its loop, so the survey is
// repeated until it finds no more. A type has three counts, and each can only grow twice.
fn has_room_for_two_per_item<Collection: Plan>() -> Bool {
  var seen = Seen {}
  var room = Collection.survey(edit seen).room
  for _ in 0..6 * seen.rooms.size {
    var again = Seen { rooms: seen.rooms }
    room = Collection.survey(edit again).room
    if room.centres_per_item == 2 or again.rooms == seen.rooms { break }
    seen = again
  }

  room.centres_per_item == 2
}

const holds_marks<T: Plan>: Bool = not contents_of<T>().marks.is_empty()
const holds_centres<T: Plan>: Bool = contents_of<T>().marks.has(:centre)
const holds_links<T: Plan>: Bool = contents_of<T>().marks.has(:link)

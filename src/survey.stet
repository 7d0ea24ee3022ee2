// What a plan's type can hold, whatever its value. It's worked out when the program is built.

part of walk

type Contents {
  // The marks on the fields inside it, at any depth.
  marks: Set<Mark> = Set(),
  // It's an integer that can hold megahertz, perhaps inside optionals, wrappers or collections.
  is_integer: Bool = false,
  // In the same way, it's text or a whole number, which can name a link.
  is_name: Bool = false,
  // It's a collection, perhaps inside optionals or wrappers.
  is_collection: Bool = false,
  // The first field inside it that's marked as a link or as fibres, for a refusal to name.
  reuse_field: Text? = none,
}

fn Contents.collected(take self) -> Contents { Contents { ..self, is_collection: true } }

fn Contents.add_part(edit self, part: Contents, name: Str, mark: Mark?) {
  @marks.add_all(part.marks)
  if mark is some(own) { @marks.add(own) }
  if @reuse_field is none {
    @reuse_field = if mark is :link | :fibres { copy name } else { part.reuse_field }
  }
}

fn contents_of<T: Plan>() -> Contents {
  var seen = Set<Text>()
  T.survey(edit seen)
}

const holds_marks<T: Plan>: Bool = not contents_of<T>().marks.is_empty()
const holds_centres<T: Plan>: Bool = contents_of<T>().marks.has(:centre)
const holds_links<T: Plan>: Bool = contents_of<T>().marks.has(:link)

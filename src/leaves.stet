// The types at which a walk stops.
//
// They're listed one by one. A block for every other type would also take in a record whose private
// fields hold channels, and those would go unchecked.

part of walk

// An integer that can hold megahertz, or name a link. The others are too narrow for one step of the
// grid, or may not fit in an Int.
trait MegahertzOrName { as_int(self) -> Int uses nothing }

Int is MegahertzOrName {
  fn as_int(self) -> Int { self }
}

i32 is MegahertzOrName {
  fn as_int(self) -> Int { self }
}

u32 is MegahertzOrName {
  fn as_int(self) -> Int { self }
}

i16 is MegahertzOrName {
  fn as_int(self) -> Int { self }
}

u16 is MegahertzOrName {
  fn as_int(self) -> Int { self }
}

every MegahertzOrName is Plan {
  fn walk(self, mark: Mark?, path: Str, edit walker: Walker) -> Sizing {
    match mark {
      some(:centre) => walker.add_centre(Field { path, mhz: @as_int() })
      some(:width) => return Sizing { width: Field { path, mhz: @as_int() } }
      some(:guard) => return Sizing { guard: Field { path, mhz: @as_int() } }
      some(:link) => walker.add_link(Link { path, name: "{@as_int()}" })
      some(:fibres) | none => {}
    }

    Sizing {}
  }

  fn survey(edit _seen: Seen) -> Contents {
    Contents { leaf: :megahertz_or_name, room: Room { centres_if_marked: 1 } }
  }
}

// A type that can only be marked as a link.
trait NameOnly { link_name(self) -> Text uses nothing }

Text is NameOnly {
  fn link_name(self) -> Text { self }
}

Str is NameOnly {
  fn link_name(self) -> Text { self }
}

i8 is NameOnly {
  fn link_name(self) -> Text { "{self}" }
}

u8 is NameOnly {
  fn link_name(self) -> Text { "{self}" }
}

u64 is NameOnly {
  fn link_name(self) -> Text { "{self}" }
}

i128 is NameOnly {
  fn link_name(self) -> Text { "{self}" }
}

every Index is NameOnly {
  fn link_name(self) -> Text { "{Int(self)}" }
}

every NameOnly is Plan {
  fn walk(self, mark: Mark?, path: Str, edit walker: Walker) -> Sizing {
    if mark is :link { walker.add_link(Link { path, name: @link_name() }) }
    Sizing {}
  }

  fn survey(edit _seen: Seen) -> Contents { Contents { leaf: :name_only } }
}

// A type that can't be marked, and has nothing inside it that can.
trait Ignored {}

F32 is Ignored
F64 is Ignored
Bool is Ignored
Char is Ignored
Moment is Ignored
Duration is Ignored
every Decimal is Ignored {}

every Ignored is Plan {
  fn walk(self, _mark: Mark?, _path: Str, edit _walker: Walker) -> Sizing { Sizing {} }
  fn survey(edit _seen: Seen) -> Contents { Contents {} }
}

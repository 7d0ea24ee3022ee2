// The types at which a walk stops.
//
// They're listed one by one. A block for every other type would also take in a record whose private
// fields hold channels, and those would go unchecked.

part of walk

// An integer that can be marked. The others are too narrow for one step of the grid, or may not fit
// in an Int.
trait Markable { mhz(self) -> Int uses nothing }

Int is Markable {
  fn mhz(self) -> Int { self }
}

i32 is Markable {
  fn mhz(self) -> Int { self }
}

u32 is Markable {
  fn mhz(self) -> Int { self }
}

i16 is Markable {
  fn mhz(self) -> Int { self }
}

u16 is Markable {
  fn mhz(self) -> Int { self }
}

every Markable is Plan {
  fn walk(self, mark: Mark?, path: Str, edit found: Findings) -> Sizing {
    match mark {
      some(:centre) => found.add_centre(Field { path, mhz: @mhz() })
      some(:width) => return Sizing { width: Field { path, mhz: @mhz() } }
      some(:guard) => return Sizing { guard: Field { path, mhz: @mhz() } }
      some(:fibres) | none => {}
    }

    Sizing {}
  }

  fn survey(edit _seen: Set<Text>) -> Contents { Contents { is_integer: true } }
}

// A type that can't be marked, and has nothing inside it that can.
trait Ignored {}

i8 is Ignored
u8 is Ignored
u64 is Ignored
i128 is Ignored
F32 is Ignored
F64 is Ignored
Bool is Ignored
Char is Ignored
Text is Ignored
Str is Ignored
Moment is Ignored
Duration is Ignored
every Decimal is Ignored {}
every Index is Ignored {}

every Ignored is Plan {
  fn walk(self, _mark: Mark?, _path: Str, edit _found: Findings) -> Sizing { Sizing {} }
  fn survey(edit _seen: Set<Text>) -> Contents { Contents {} }
}

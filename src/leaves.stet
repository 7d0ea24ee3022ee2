// The types at which a walk stops.
//
// They're listed one by one. A block for every other type would also take in a record whose private
// fields hold channels, and those would go unchecked.

part of walk

fn walk_number(mhz: Int, mark: Mark?, path: Str, edit found: Findings) -> Sizing {
  match mark {
    some(:centre) => found.add_centre(Field { path, mhz })
    some(:width) => return Sizing { width: Field { path, mhz } }
    some(:guard) => return Sizing { guard: Field { path, mhz } }
    none => {}
  }

  Sizing {}
}

Int is Plan {
  fn walk(self, mark: Mark?, path: Str, edit found: Findings) -> Sizing {
    walk_number(self, mark, path, edit found)
  }

  fn survey(edit _seen: Set<Text>) -> Contents { Contents { is_integer: true } }
}

i32 is Plan {
  fn walk(self, mark: Mark?, path: Str, edit found: Findings) -> Sizing {
    walk_number(self, mark, path, edit found)
  }

  fn survey(edit _seen: Set<Text>) -> Contents { Contents { is_integer: true } }
}

u32 is Plan {
  fn walk(self, mark: Mark?, path: Str, edit found: Findings) -> Sizing {
    walk_number(self, mark, path, edit found)
  }

  fn survey(edit _seen: Set<Text>) -> Contents { Contents { is_integer: true } }
}

i16 is Plan {
  fn walk(self, mark: Mark?, path: Str, edit found: Findings) -> Sizing {
    walk_number(self, mark, path, edit found)
  }

  fn survey(edit _seen: Set<Text>) -> Contents { Contents { is_integer: true } }
}

u16 is Plan {
  fn walk(self, mark: Mark?, path: Str, edit found: Findings) -> Sizing {
    walk_number(self, mark, path, edit found)
  }

  fn survey(edit _seen: Set<Text>) -> Contents { Contents { is_integer: true } }
}

// These can't be marked. That includes the integers that are too narrow for one step of the grid,
// and those that may not fit in an Int.
i8 is Plan {}
u8 is Plan {}
u64 is Plan {}
i128 is Plan {}
F32 is Plan {}
F64 is Plan {}
Bool is Plan {}
Char is Plan {}
Text is Plan {}
Str is Plan {}
Moment is Plan {}
Duration is Plan {}
every Decimal is Plan {}
every Index is Plan {}

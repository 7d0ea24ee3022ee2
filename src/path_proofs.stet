// Two steps from the same value never lead to the same path, whatever further steps are taken.
//
// These are about the steps, and not about `Plan.walk`. A claim on that would be proved again for
// each of a user's types, and it stops the release of a program whose record has 100 fields.

part of paths

// The inner path is the outer one, or goes on from it by more steps.
spec fn is_within(inner: [u8], outer: [u8]) -> Bool {
  outer.is_prefix_of(inner)
    and (outer.size == 0 or inner.size == outer.size or inner[outer.size] is '.' | '[')
}

pub proof fn steps_stay_within(inner: Str, path: Str, name: Str, at: Size) {
  claim if is_within(inner, part_path(path, name, at)) { is_within(inner, path) }
  claim if is_within(inner, item_path(path, at)) { is_within(inner, path) }
  claim if is_within(inner, entry_path(path, name)) { is_within(inner, path) }
}

pub proof fn items_share_no_path(inner: Str, path: Str, a: Size, b: Size) {
  require is_within(inner, item_path(path, a)), is_within(inner, item_path(path, b))
  claim a == b
}

pub proof fn entries_share_no_path(inner: Str, path: Str, keys: List<Text>, a: Size, b: Size) {
  require a < keys.size, b < keys.size
  require is_within(inner, entry_path(path, labels_for(keys)[a]))
  require is_within(inner, entry_path(path, labels_for(keys)[b]))
  claim a == b
}

// A field's name may be empty, but it can't look like a position or like more than one step.
spec fn is_name(name: [u8]) -> Bool {
  (name.size == 0 or not '0' <= name[0] <= '9')
    and every byte in name { byte != '.' and byte != '[' }
}

pub proof fn parts_share_no_path(inner: Str, path: Str, a: Str, a_at: Size, b: Str, b_at: Size) {
  require is_name(a), is_name(b)
  require is_within(inner, part_path(path, a, a_at)), is_within(inner, part_path(path, b, b_at))
  claim a == b and if a.is_empty() { a_at == b_at }
}

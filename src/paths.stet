// How a path is written, one step at a time.

part path_proofs

// The parts of a tuple, and some of a case's, have no names. Those go by position.
pub fn part_path(path: Str, name: Str, index: Int) -> Text {
  dot = if path.is_empty() { "" } else { "." }
  if name.is_empty() { "{path}{dot}{index}" } else { "{path}{dot}{name}" }
}

pub fn item_path(path: Str, at: Size) -> Text { "{path}[{at}]" }

pub fn entry_path(path: Str, label: Str) -> Text { "{path}[{label}]" }

// Returns a label for each of a Map's keys, given how they print. A key may print in any way, so if
// one could be taken for another, they all get their positions too.
pub fn labels_for(take keys: List<Text>) -> List<Text> {
  claim result.size == old keys.size  // By itself, it's short enough to remove a caller's guard.
  claim are_unmistakable(result)
  claim if are_unmistakable(old keys) { result == old keys }

  if can_be_told_apart(keys) { return keys }
  List.filled_by(keys.size, at => "#{at}: {keys[at]}")
}

// It isn't enough that they differ, since a key that prints as `a][0` passes for item 0 under `a`.
fn can_be_told_apart(keys: [Text]) -> Bool {
  claim result == are_unmistakable(keys)

  different = Set.of(keys.map(key => key.bytes[..]))
  if different.size < keys.size { return false }
  for at, key in keys {
    invariant every i in 0..at {
      every j in 0..keys.size { i == j or not passes_for(keys[i], keys[j]) }
    }

    for end in 0..key.size {
      if key[end] == ']' and different.has(key.bytes[..end]) { return false }
    }
  }

  true
}

// Printing a key inside a list quotes and escapes it if it's a text.
pub fn printed<K: Shown + Copy>(key: K) -> Text { "{[key]}".trim_prefix("[").trim_suffix("]") }

pub spec fn are_unmistakable(labels: [Text]) -> Bool {
  every i in 0..labels.size {
    every j in 0..labels.size { i == j or not passes_for(labels[i], labels[j]) }
  }
}

// The label reads as the other one, up to a closing bracket.
spec fn passes_for(label: [u8], other: [u8]) -> Bool {
  other.is_prefix_of(label) and (label.size == other.size or label[other.size] == ']')
}

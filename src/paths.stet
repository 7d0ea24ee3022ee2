// How a path is written, one step at a time.

// The parts of a tuple, and some of a case's, have no names. Those go by position.
pub fn part_path(path: Str, name: Str, index: Int) -> Text {
  dot = if path.is_empty() { "" } else { "." }
  if name.is_empty() { "{path}{dot}{index}" } else { "{path}{dot}{name}" }
}

// An item of a collection goes by its position, and an entry of a Map by its label.
pub fn item_path(path: Str, label: Str) -> Text { "{path}[{label}]" }

// Returns a label for each of a Map's keys, given how they print. A key may print in any way, so if
// one could be taken for another, they all get their positions too.
pub fn labels_for(take keys: List<Text>) -> List<Text> {
  if can_be_told_apart(keys) { return keys }
  List.filled_by(keys.size, at => "#{at}: {keys[at]}")
}

// It isn't enough that they differ, since a key that prints as `a][0` passes for item 0 under `a`.
fn can_be_told_apart(keys: [Text]) -> Bool {
  different = Set.of(keys.map(key => key.bytes[..]))
  different.size == keys.size and keys.all(key => {
    every end in 0..key.size { key[end] != ']' or not different.has(key.bytes[..end]) }
  })
}

// Printing a key inside a list quotes and escapes it if it's a text.
pub fn printed<K: Shown + Copy>(key: K) -> Text { "{[key]}".trim_prefix("[").trim_suffix("]") }

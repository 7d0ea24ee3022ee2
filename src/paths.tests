test "keys that can be told apart are their own labels" {
  expect labels_for([]).is_empty()
  expect labels_for(["", "a", "ab", "[1]", "[1, 2]"]) == ["", "a", "ab", "[1]", "[1, 2]"]
}

test "if two keys print alike, every key gets its position" {
  expect labels_for(["a", "b", "a"]) == ["#0: a", "#1: b", "#2: a"]
  expect labels_for(["a", "a", "#0: a"]) == ["#0: a", "#1: a", "#2: #0: a"]
}

test "if one key could pass for another and more of the path, every key gets its position" {
  expect labels_for(["a][0", "a"]) == ["#0: a][0", "#1: a"]
  expect labels_for(["", "]"]) == ["#0: ", "#1: ]"]
}

test "only a key's own brackets are kept" {
  expect printed([1, 2].list()) == "[1, 2]" and printed("]") == `"]"`
}

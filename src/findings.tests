import ./slots { Field }

fn field(path: Str) -> Field { Field { path, mhz: 0 } }

test "a width or a guard goes to the later channels that lack one" {
  var found = Findings.new()
  found.add_centre(field("outside"))
  found.add_centre(field("plain"))
  found.add_centre(field("special"))
  found.add_width(field("own width"), 2)
  found.add_guard(field("own guard"), 2)
  found.add_width(field("band's width"), 1)
  found.add_guard(field("band's guard"), 1)

  expect found.channels.map(channel => (channel.width, channel.guard)) == [
    (none, none),
    (field("band's width"), field("band's guard")),
    (field("own width"), field("own guard")),
  ]
  expect found.channels[1..].map(channel => channel.slot().centre.path) == ["plain", "special"]
}

test "a width is kept even if no channel uses it" {
  var found = Findings.new()
  found.add_width(field("spare"), 0)
  expect found.widths == [field("spare")] and found.channels.is_empty()
}

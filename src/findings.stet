// What a walk of a plan finds, in a form that doesn't depend on the plan's type.

import ./slots { Field, Link, Slot, Span }

// A centre, with the nearest width and guard around it.
pub data Channel { centre: Field, width: Field? = none, guard: Field? = none }

// A channel with no width takes up no spectrum.
pub fn Channel.guarded_span(self) -> Span {
  width = @width else return Span { low: 0, high: 0 }
  slots.guarded_span(@centre.mhz, width.mhz, @guard?.mhz else 0)
}

// A channel doesn't know its links, so the slot has none yet.
pub fn Channel.slot(self) -> Slot {
  proved require @width is not none
  claim result.centre == @centre and result.width == @width and result.guard == @guard
  claim result.links.is_empty()

  // This can't happen, but `stet add` doesn't prove a `never` here for a library built on this one.
  width = @width else panic("a slot has a width")
  Slot { centre: @centre, width, guard: @guard }
}

// The positions of some channels that were found one after another, as those in a record are.
pub data Run { start: Size, end: Size }

// A link, and the channels that it's for. Those are none until the walk leaves their record.
pub data Mention { link: Link, channels: Run? = none }

// A width or a guard is listed once, however many channels it applies to.
pub type Findings {
  pub readonly channels: List<Channel> = [],
  pub readonly widths: List<Field> = [],
  pub readonly guards: List<Field> = [],
  // The channels in each fibre. A fibre comes after those inside it.
  pub readonly fibres: List<Run> = [],
  // These are in the plan's order.
  pub readonly mentions: List<Mention> = [],
  // The widths and guards that were kept for an absent centre, while one beside them went without.
  pub readonly stranded: Set<Field> = Set(),
}
  // No slot is sized by a field that goes unchecked.
  claim every channel in @channels {
    (if channel.width is some(width) { @widths.has(width) })
      and (if channel.guard is some(guard) { @guards.has(guard) })
  }

  // A report finds the stranded fields among the widths and guards, so it can't miss one.
  claim every field in @stranded { @widths.has(field) or @guards.has(field) }
  claim every fibre in @fibres { fibre.end <= @channels.size }
  claim every mention in @mentions {
    if mention.channels is some(run) { run.end <= @channels.size }
  }

pub fn Findings.new() -> Findings {
  claim result.channels.is_empty() and result.widths.is_empty() and result.guards.is_empty()
  claim result.fibres.is_empty() and result.mentions.is_empty()
  claim result.stranded.is_empty()

  Findings {}
}

pub fn Findings.add_centre(edit self, take centre: Field) {
  claim @channels == old @channels + [Channel { centre: old centre, width: none, guard: none }]
  claim identical(self, Findings { ..old self, channels: @channels })

  @channels.push(Channel { centre })
}

// Gives a width to the channels from position `start` on, unless they have one already. A walk adds
// a record's width as it leaves that record, so the nearest one wins.
pub fn Findings.add_width(edit self, width: Field, start: Size) {
  claim @widths == old @widths + [width] and @guards == old @guards
  claim @fibres == old @fibres and @mentions == old @mentions
  claim identical(@stranded, old @stranded)
  claim @channels.size == old @channels.size
  claim every at, before in old @channels {
    @channels[at]
      == if at < start { before } else { Channel { ..before, width: before.width else width } }
  }

  @widths.push(width)
  for at in start..@channels.size {
    if @channels[at].width is none { @channels[at].width = width }
  }
}

// Does for a guard what `add_width` does for a width.
pub fn Findings.add_guard(edit self, guard: Field, start: Size) {
  claim @guards == old @guards + [guard] and @widths == old @widths
  claim @fibres == old @fibres and @mentions == old @mentions
  claim identical(@stranded, old @stranded)
  claim @channels.size == old @channels.size
  claim every at, before in old @channels {
    @channels[at]
      == if at < start { before } else { Channel { ..before, guard: before.guard else guard } }
  }

  @guards.push(guard)
  for at in start..@channels.size {
    if @channels[at].guard is none { @channels[at].guard = guard }
  }
}

pub fn Findings.strand(edit self, field: Field) {
  proved require @widths.has(field) or @guards.has(field)
  claim every other: Field {
    @stranded.has(other) == (other == field or (old @stranded).has(other))
  }

  claim @differs_only_in_stranded(old self)

  @stranded.add(field)
}

pub spec fn Findings.differs_only_in_stranded(self, other: Findings) -> Bool {
  @channels == other.channels
    and @widths == other.widths
    and @guards == other.guards
    and @fibres == other.fibres
    and @mentions == other.mentions
}

// Gives a default width to the channels that have none, as a record around the whole plan would. So
// it's checked like any other width, and a default of 0 can't make a clash look clean.
pub fn Findings.with_default_width(take self, default_mhz: Int?) -> Findings {
  spec default_width = default_mhz.map(mhz => Field { path: "", mhz })
  claim if default_mhz is none { identical(result, old self) }
  claim if default_width is some(width) { result.widths == old @widths + [width] }
  claim result.guards == old @guards and identical(result.stranded, old @stranded)
  claim result.fibres == old @fibres and result.mentions == old @mentions
  claim result.channels.size == old @channels.size
  claim every at, before in old @channels {
    result.channels[at] == Channel { ..before, width: before.width else default_width }
  }

  if default_mhz is some(mhz) { @add_width(slots.default_width_of(mhz), 0) }
  self
}

// Puts the channels from position `start` on in a fibre of their own.
pub fn Findings.add_fibre(edit self, start: Size) {
  claim @fibres == old @fibres + [Run { start, end: @channels.size }]
  claim identical(self, Findings { ..old self, fibres: @fibres })

  @fibres.push(Run { start, end: @channels.size })
}

pub fn Findings.add_link(edit self, take link: Link) {
  claim @mentions == old @mentions + [Mention { link: old link, channels: none }]
  claim identical(self, Findings { ..old self, mentions: @mentions })

  @mentions.push(Mention { link })
}

// Gives the links from `first_mention` on to the channels from position `start` on, apart from
// links that a record further in has kept for its own channels.
pub fn Findings.apply_links(edit self, first_mention: Size, start: Size) {
  spec run = Run { start, end: old @channels.size }
  claim identical(self, Findings { ..old self, mentions: @mentions })
  claim @mentions.size == old @mentions.size
  claim every at, before in old @mentions {
    @mentions[at]
      == if at < first_mention {
        before
      } else {
        Mention { ..before, channels: before.channels else run }
      }
  }

  for at in first_mention..@mentions.size {
    if @mentions[at].channels is none {
      @mentions[at].channels = Run { start, end: @channels.size }
    }
  }
}

// The names of the links that the channel at a position is on, in the plan's order.
pub spec fn Findings.links_at(self, at: Int) -> List<Text> { links_for(at, @mentions) }

pub spec fn links_for(at: Int, mentions: [Mention]) -> List<Text> {
  mentions.filter(mention => mention.names_a_link_for(at)).map(mention => mention.link.name)
}

spec fn Mention.names_a_link_for(self, at: Int) -> Bool {
  @channels is some(run) and run.start <= at < run.end and not @link.name.is_blank()
}

// Says whether the channels at two positions may use the same spectrum.
pub spec fn Findings.are_apart(self, a: Int, b: Int) -> Bool {
  (@has_fibre_without(a, b) and @has_fibre_without(b, a))
    or (@links_at(a).size > 0
      and @links_at(b).size > 0
      and every name in @links_at(a) { not @links_at(b).has(name) })
}

pub spec fn Findings.has_fibre_without(self, inside: Int, outside: Int) -> Bool {
  any fibre in @fibres {
    fibre.start <= inside < fibre.end and not fibre.start <= outside < fibre.end
  }
}

// The slot that a report gives for a channel. One that has no width isn't a slot.
pub spec fn Findings.slot_at(self, at: Int) -> Slot? {
  channel = try @channels.get(at)
  Slot {
    centre: channel.centre,
    width: try channel.width,
    guard: channel.guard,
    links: @links_at(at),
  }
}

// The number of fields that were found at a path.
pub spec fn Findings.count_at(self, path: Str) -> Int {
  @channels.count(channel => channel.centre.path == path)
    + @widths.count(width => width.path == path)
    + @guards.count(guard => guard.path == path)
    + @mentions.count(mention => mention.link.path == path)
}

pub spec fn Findings.has_no_path_twice(self) -> Bool {
  every path: Text { @count_at(path) <= 1 }
}

pub spec fn Findings.has_no_field_twice(self) -> Bool {
  @channels.all_distinct(channel => channel.centre)
    and (@widths + @guards).all_distinct(field => field)
    and (every channel in @channels { not @widths.has(channel.centre) })
    and @mentions.all_distinct(mention => mention.link)
}

pub proof fn fields_with_their_own_paths_differ(found: Findings) {
  require found.has_no_path_twice()
  claim found.has_no_field_twice()

  spec channels = found.channels
  prove every j in 0..channels.size {
    every i in 0..j { channels[i].centre != channels[j].centre }
  } by {
    spec path = channels[j].centre.path
    prove found.count_at(path) <= 1
  }

  prove every channel in channels { not found.widths.has(channel.centre) } by {
    prove found.count_at(channel.centre.path) <= 1
  }

  spec sizes = found.widths + found.guards
  prove every j in 0..sizes.size {
    every i in 0..j { sizes[i] != sizes[j] }
  } by {
    spec path = sizes[j].path
    prove found.count_at(path) <= 1
  }

  spec mentions = found.mentions
  prove every j in 0..mentions.size {
    every i in 0..j { mentions[i].link != mentions[j].link }
  } by {
    spec path = mentions[j].link.path
    prove found.count_at(path) <= 1
  }
}

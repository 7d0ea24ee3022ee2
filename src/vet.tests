// Checking a plan of one of these types would stop the build, so the tests call the vetting itself.

import type_parts { Read, Refused, Slice }
import ./sample_types {
  BoxLoop, Case, DequeLoop, Distinct, Filter, FrozenLoop, Guarding, Label, ListLoop, MapLoop,
  MarkedLoop, Ping, Record, RecordLoop, Tone, Unmarked, VariantLoop,
}

fn record_refusal<R: record of Plan>() -> Text {
  vet_record<R>() catch e { return e.message }
  "accepted"
}

fn variant_refusal<V: Plan + variant of Plan>() -> Text {
  vet_variant<V>() catch e { return e.message }
  "accepted"
}

test "a plan has to have somewhere to keep a centre" {
  expect vet_plan<List<Tone?>>() succeeds
  expect vet_plan<List<Unmarked>>() fails Refused { .. }
  expect vet_plan<Filter>() fails Refused { .. }
}

data Holder<T> { value: T }
Holder<T: Plan> is Plan { value as :centre }

test "only whole megahertz can be marked" {
  reason = "`Holder.value` is marked as a centre, so it has to hold whole megahertz, in an Int, i32, u32, i16 or u16."
  expect record_refusal<Holder<F64>>() == reason
  expect record_refusal<Holder<u64>>() == reason
  expect record_refusal<Holder<List<Text?>>>() == reason
  expect record_refusal<Holder<Tone>>() == reason
  expect record_refusal<Holder<Map<Text, List<u32?>>>>() == "accepted"
  expect record_refusal<Holder<Distinct<Distinct<Int>>>>() == "accepted"
  expect record_refusal<Holder<[Int; 0]>>() == "accepted"
}

data TwoGuards { low: Int, high: Int }
TwoGuards is Plan { low as :guard, high as :guard }

data TwoFilters { tone: Tone, input: Filter, output: Filter? }

data Chain { guard: Int, next: Chain? }
Chain is Plan { guard as :guard }

test "a record can't have two widths or two guards" {
  expect record_refusal<TwoGuards>()
    == "`TwoGuards.high` is a second guard, so it's unclear which applies."
  expect record_refusal<TwoFilters>()
    == "`TwoFilters.output` is a second width, so it's unclear which applies."
  expect record_refusal<Chain>() == "`Chain.next` is a second guard, so it's unclear which applies."
}

data Columns<T> { centres: List<Int>, widths: T }
Columns<T: Plan> is Plan { centres as :centre, widths as :width }

data Rack { tone: Tone, filters: List<Filter>? }

test "a collection can't hold widths apart from their centres" {
  reason = "is a collection of widths with no centres, so it's unclear which applies."
  expect record_refusal<Rack>() == "`Rack.filters` {reason}"
  expect record_refusal<Columns<List<Int>>>() == "`Columns.widths` {reason}"
  expect record_refusal<Columns<[Int; 2]>>() == "`Columns.widths` {reason}"
  expect record_refusal<Columns<Set<Int>>>() == "`Columns.widths` {reason}"
  expect record_refusal<Columns<Deque<Int>>>() == "`Columns.widths` {reason}"
  expect record_refusal<Columns<Box<Map<Int, Int>>>>() == "`Columns.widths` {reason}"
  expect record_refusal<Columns<Int?>>() == "accepted"
}

type Flexible = dark | lit(centre: Int, width: Int)
Flexible is Plan { lit as :centre }

type Entry = channel(Tone) | gap(Int)
Entry is Plan { gap as :guard }

type Doubled = single(Filter) | double(Filter, Filter)

test "a variant's cases are vetted one by one" {
  expect variant_refusal<Flexible>()
    == "`Flexible.lit` is marked, so it has to hold exactly one value."
  expect variant_refusal<Entry>()
    == "`Entry.gap` has a width or a guard, but the centres are in other cases."
  expect variant_refusal<Doubled>()
    == "`Doubled.double` is a second width, so it's unclear which applies."
}

test "a map's keys can't be marked" {
  expect vet_key<(Text, Tone)>() fails Refused { .. }
  expect vet_key<(Text, Int)>() succeeds
}

fn is_refused_as_a_centre<T: Plan + Owned>() -> Bool {
  record_refusal<Holder<T>>().contains("has to hold whole megahertz")
}

test "no kind of type that only contains itself can be marked as a centre" {
  expect is_refused_as_a_centre<RecordLoop>()
  expect is_refused_as_a_centre<VariantLoop>()
  expect is_refused_as_a_centre<ListLoop>()
  expect is_refused_as_a_centre<DequeLoop>()
  expect is_refused_as_a_centre<MapLoop>()
  expect is_refused_as_a_centre<BoxLoop>()
  expect is_refused_as_a_centre<FrozenLoop>()
  expect is_refused_as_a_centre<Ping>()
}

// Vets each kind of type that could own a T, beside a centre.
fn verdicts_on<T: Plan + Owned>() -> List<Text> {
  [
    record_refusal<(Tone, T)>(),
    record_refusal<(Tone, T?)>(),
    record_refusal<(Tone, Box<T>)>(),
    record_refusal<(Tone, Frozen<T>)>(),
    record_refusal<(Tone, Distinct<T>)>(),
    record_refusal<(Tone, Read<T>)>(),
    record_refusal<Record<T>>(),
    variant_refusal<Case<T>>(),
  ]
}

fn verdicts_on_collections_of<T: Plan + Key + Copy + Owned>() -> List<Text> {
  verdicts_on<List<T>>()
    + verdicts_on<[T; 2]>()
    + verdicts_on<Deque<T>>()
    + verdicts_on<Set<T>>()
    + verdicts_on<Map<Int, T>>()
    + [record_refusal<(Tone, Slice<T>)>()]
}

// A collection's walk drops the widths and guards that its items leave, so these must all be
// refused.
test "no collection, in any owner, can hold a width or a guard apart from its centres" {
  expect verdicts_on_collections_of<Filter>().all(text => text.contains("collection of widths"))
  expect verdicts_on_collections_of<Guarding?>().all(text => text.contains("collection of guards"))
}

test "every kind of owner is accepted if no width or guard would be dropped" {
  verdicts = verdicts_on<Filter>()
    + verdicts_on<Guarding>()
    + verdicts_on_collections_of<Unmarked>()
    + verdicts_on_collections_of<(Tone, Filter, Guarding)>()
  expect verdicts.all(text => text == "accepted")
}

type Stack = last(Filter) | more(Filter, Stack)
type Fork = filter(Filter) | forks(List<Fork>)
type Nest = filter(Filter) | inner(Nest)

test "a variant that contains itself can give one width at most" {
  expect variant_refusal<Stack>()
    == "`Stack.more` is a second width, so it's unclear which applies."
  expect variant_refusal<Fork>()
    == "`Fork.forks` is a collection of widths with no centres, so it's unclear which applies."
  expect variant_refusal<Nest>() == "accepted"
}

data Cable<T> { value: T }
Cable<T: Plan> is Plan { value as :fibres }

test "only a collection of parts that can hold centres can be fibres" {
  reason = "`Cable.value` is marked as fibres, so it has to be a collection of parts that can hold centres."
  expect record_refusal<Cable<Tone>>() == reason
  expect record_refusal<Cable<Box<Record<List<Tone>>>?>>() == reason
  expect record_refusal<Cable<(Tone, Tone)>>() == reason
  expect record_refusal<Cable<Int>>() == reason
  expect record_refusal<Cable<List<Text>>>() == reason
  expect record_refusal<Cable<List<Int>>>() == reason
  expect record_refusal<Cable<List<Filter>>>() == reason
  expect record_refusal<Cable<Distinct<Map<Text, List<Tone?>>>?>>() == "accepted"
}

const one_at_most = "`Cable.value` is marked as fibres, but an item can't hold two centres, so the mark would turn off their overlaps. If the items share a fibre, remove the mark. If they don't, make each a list of channels."

type Port = dark | lit(Tone)
data Duplex { east: Tone, west: Tone }

test "single channels can't be marked as fibres" {
  expect record_refusal<Cable<List<Tone>>>() == one_at_most
  expect record_refusal<Cable<Map<Text, Tone>>>() == one_at_most
  expect record_refusal<Cable<List<Tone?>>>() == one_at_most
  expect record_refusal<Cable<List<Port>>>() == one_at_most
  expect record_refusal<Cable<List<List<Tone>>>>() == "accepted"
  expect record_refusal<Cable<List<Duplex>>>() == "accepted"
}

type Either<T> = left(T) | right(T)
type Both<T> = neither | both(T, T)

// Each of these items can hold just what one T can.
fn fibres_of_one<T: Plan + Key + Copy + Owned>() -> List<Text> {
  [
    record_refusal<Cable<List<T>>>(),
    record_refusal<Cable<Slice<T>>>(),
    record_refusal<Cable<[T; 2]>>(),
    record_refusal<Cable<Deque<T>>>(),
    record_refusal<Cable<Set<T>>>(),
    record_refusal<Cable<Distinct<Map<Int, T>>?>>(),
    record_refusal<Cable<List<Record<T>>>>(),
    record_refusal<Cable<List<(List<Int>, Filter, T)>>>(),
    record_refusal<Cable<List<Either<T>>>>(),
    record_refusal<Cable<List<Box<T>?>>>(),
    record_refusal<Cable<List<Frozen<T>>>>(),
    record_refusal<Cable<List<Distinct<T>>>>(),
    record_refusal<Cable<Slice<Read<T>>>>(),
    record_refusal<Cable<List<[T; 1]>>>(),
    record_refusal<Cable<List<([T; 0], T)>>>(),
  ]
}

// Each of these can hold two Ts at once.
fn fibres_of_two<T: Plan + Key + Copy + Owned>() -> List<Text> {
  [
    record_refusal<Cable<List<(T, T)>>>(),
    record_refusal<Cable<List<(Record<T>, Case<T>)>>>(),
    record_refusal<Cable<List<Both<T>>>>(),
    record_refusal<Cable<List<[T; 2]>>>(),
    record_refusal<Cable<List<List<T>>>>(),
    record_refusal<Cable<Slice<Slice<T>>>>(),
    record_refusal<Cable<List<Deque<T>>>>(),
    record_refusal<Cable<List<Set<T>>>>(),
    record_refusal<Cable<List<Map<Int, T>>>>(),
  ]
}

fn expect_room_for_one<T: Plan + Key + Copy + Owned>() {
  expect fibres_of_one<T>().all(text => text == one_at_most)
  expect fibres_of_two<T>().all(text => text == "accepted")
}

fn expect_room_for_two<T: Plan + Key + Copy + Owned>() {
  expect (fibres_of_one<T>() + fibres_of_two<T>()).all(text => text == "accepted")
}

type Tuning = fixed(Int) | tunable(Int?)
Tuning is Plan { fixed as :centre, tunable as :centre }

test "fibres are accepted just when an item can hold two centres at once, whatever holds them" {
  expect_room_for_one<Tone>()
  expect_room_for_one<Tuning>()
  expect_room_for_one<Holder<Distinct<Int>>>()
  expect_room_for_one<Holder<[Int; 1]>>()
  expect_room_for_two<Duplex>()
  expect_room_for_two<Holder<List<Int>>>()
  expect_room_for_two<(Holder<Distinct<Int>>, Holder<Distinct<Int>?>)>()
  expect_room_for_two<Cable<List<Duplex>>>()
}

// However long one of these is, it ends in one tone.
type Patched = patch(Patched) | end(Tone)

// These can hold two, but only by going round their loops.
data Train { tone: Tone, next: Train? }
type Tree = fork(Tree, Tree) | leaf(Tone)
type Trunk = tone(Tone) | bough(Bough)
type Bough = trunk(Trunk) | twig(Twig)
data Twig { left: Bough, right: Bough }
type Tail = distinct Box<(Tone, Tail)>?

test "items whose type contains itself are accepted as fibres just when they can hold two centres" {
  expect_room_for_one<Patched>()
  expect_room_for_one<(RecordLoop, Tone)>()
  expect_room_for_two<Train>()
  expect_room_for_two<Tree>()
  expect_room_for_two<Trunk>()
  expect record_refusal<Cable<List<Tail>>>() == "accepted"
  expect record_refusal<Cable<MarkedLoop>>() == "accepted"
}

type Usd = Decimal(2)

test "only text or whole numbers can be links" {
  reason = "`Label.value` is marked as a link, so it has to hold text or a whole number, or a collection of them."
  expect record_refusal<Label<Bool>>() == reason
  expect record_refusal<Label<F64>>() == reason
  expect record_refusal<Label<Char>>() == reason
  expect record_refusal<Label<Usd>>() == reason
  expect record_refusal<Label<Tone>>() == reason
  expect record_refusal<Label<(Text, Text)>>() == reason
  expect record_refusal<Label<Case<Text>>>() == reason
  expect record_refusal<Label<List<Record<Text>>>>() == reason
  expect record_refusal<Label<Set<Bool>>>() == reason
  expect record_refusal<Label<Box<Deque<List<Text?>>>>>() == "accepted"
}

const on_a_map = "`Label.value` is marked as a link, but a Map's names could be its keys or its values. Mark a list of the names instead, or leave the Map unmarked and make its values records that mark their own names."

test "a map can't be marked as a link" {
  expect record_refusal<Label<Map<Text, Int>>>() == on_a_map
  expect record_refusal<Label<Map<Int, Text>>>() == on_a_map
  expect record_refusal<Label<Map<Text, Int>?>>() == on_a_map
  expect record_refusal<Label<List<Map<Text, Int>>>>() == on_a_map
}

type Path<T> = unrouted | routed(T)
Path<T: Plan> is Plan { routed as :link }

// Marks a T as a link, inside each kind of type that the mark reaches through.
fn links_around<T: Plan + Copy + Owned>() -> List<Text> {
  [
    record_refusal<Label<T>>(),
    record_refusal<Label<T?>>(),
    record_refusal<Label<Box<T>>>(),
    record_refusal<Label<Frozen<T>>>(),
    record_refusal<Label<Distinct<T>>>(),
    record_refusal<Label<Read<T>>>(),
    record_refusal<Label<List<T>>>(),
    record_refusal<Label<Slice<T>>>(),
    record_refusal<Label<[T; 2]>>(),
    record_refusal<Label<Deque<T>>>(),
    variant_refusal<Path<T>>().replace("Path.routed", "Label.value"),
  ]
}

type Short = Map<Text, Text> where it.size < 9

test "a link reaches names through any kind of type but a map, however deep that is" {
  accepted = links_around<Text>() + links_around<Set<Int>>() + links_around<Box<List<Text?>>>()
  expect accepted.all(text => text == "accepted")

  refused = links_around<Map<Text, Int>>()
    + links_around<Map<Text, Bool>>()
    + links_around<Map<Int, Label<Text>>>()
    + links_around<Box<List<Map<Int, List<Text>>?>>>()
    + links_around<Short>()
    + links_around<MapLoop>()
  expect refused.all(text => text == on_a_map)
}

type Leg = lit(Tone) | dark(Text)
Leg is Plan { dark as :link }

type Section = lit(Tone) | hops(List<Label<Text>>)
type Routing = direct(Label<Text>) | hops(List<Label<Text>>, Label<Int>)

fn plan_refusal<T: Plan>() -> Text {
  vet_plan<T>() catch e { return e.message }
  "accepted"
}

fn key_refusal<K: Plan>() -> Text {
  vet_key<K>() catch e { return e.message }
  "accepted"
}

test "a link or fibres that could apply to no centre are refused by name" {
  unused = "The mark on `Label.value` would apply to no centre."
  expect variant_refusal<Leg>()
    == "`Leg.dark` has a link, but the centres are in other cases. The mark on `Leg.dark` would apply to no centre."
  expect variant_refusal<Section>()
    == "`Section.hops` has a link, but the centres are in other cases. {unused}"
  expect plan_refusal<List<Record<Label<Text>>>>().ends_with(unused)
  expect key_refusal<(Int, Label<Text>)>().ends_with(unused)
  expect plan_refusal<Cable<List<Text>>>().contains("`Cable.value`")
  expect key_refusal<Cable<List<Tone>>>().contains("`Cable.value`")
}

test "any number of links can be given to the record around them, from any kind of type" {
  verdicts = verdicts_on<Routing>() + verdicts_on_collections_of<(Label<Text>, Label<Int>)>()
  expect (verdicts + [variant_refusal<Routing>()]).all(text => text == "accepted")
}

test "a link doesn't let a collection hold widths apart from their centres" {
  expect verdicts_on_collections_of<(Label<Text>, Filter)>()
    .all(text => text.contains("collection of widths"))
}

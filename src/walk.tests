// Checking a plan of one of these types would stop the build, so the tests call the vetting itself.

import type_parts { Refused }

fn record_refusal<R: record of Plan>() -> Text {
  vet_record<R>() catch e { return e.message }
  "accepted"
}

fn variant_refusal<V: Plan + variant of Plan>() -> Text {
  vet_variant<V>() catch e { return e.message }
  "accepted"
}

data Tone { mhz: Int }
Tone is Plan { mhz as :centre }

data Filter { mhz: Int }
Filter is Plan { mhz as :width }

data Unmarked { centre: Int, width: Int }

test "a plan has to have somewhere to keep a centre" {
  expect vet_plan<List<Tone?>>() succeeds
  expect vet_plan<List<Unmarked>>() fails Refused { .. }
  expect vet_plan<Filter>() fails Refused { .. }
}

data Holder<T> { value: T }
Holder<T: Plan> is Plan { value as :centre }

test "only whole megahertz can be marked" {
  reason = "`Holder.value` is marked as a centre, so it has to hold whole megahertz, in an Int, i32, u32, i16 or u16."
  expect record_refusal<Holder<F64>>() == reason
  expect record_refusal<Holder<u64>>() == reason
  expect record_refusal<Holder<List<Text?>>>() == reason
  expect record_refusal<Holder<Tone>>() == reason
  expect record_refusal<Holder<Map<Text, List<u32?>>>>() == "accepted"
}

data TwoGuards { low: Int, high: Int }
TwoGuards is Plan { low as :guard, high as :guard }

data TwoFilters { tone: Tone, input: Filter, output: Filter? }

data Chain { guard: Int, next: Chain? }
Chain is Plan { guard as :guard }

test "a record can't have two widths or two guards" {
  expect record_refusal<TwoGuards>()
    == "`TwoGuards.high` is a second guard, so it's unclear which applies."
  expect record_refusal<TwoFilters>()
    == "`TwoFilters.output` is a second width, so it's unclear which applies."
  expect record_refusal<Chain>() == "`Chain.next` is a second guard, so it's unclear which applies."
}

data Columns<T> { centres: List<Int>, widths: T }
Columns<T: Plan> is Plan { centres as :centre, widths as :width }

data Rack { tone: Tone, filters: List<Filter>? }

test "a collection can't hold widths apart from their centres" {
  reason = "is a collection of widths with no centres, so it's unclear which applies."
  expect record_refusal<Rack>() == "`Rack.filters` {reason}"
  expect record_refusal<Columns<List<Int>>>() == "`Columns.widths` {reason}"
  expect record_refusal<Columns<[Int; 2]>>() == "`Columns.widths` {reason}"
  expect record_refusal<Columns<Set<Int>>>() == "`Columns.widths` {reason}"
  expect record_refusal<Columns<Deque<Int>>>() == "`Columns.widths` {reason}"
  expect record_refusal<Columns<Box<Map<Int, Int>>>>() == "`Columns.widths` {reason}"
  expect record_refusal<Columns<Int?>>() == "accepted"
}

type Flexible = dark | lit(centre: Int, width: Int)
Flexible is Plan { lit as :centre }

type Entry = channel(Tone) | gap(Int)
Entry is Plan { gap as :guard }

type Doubled = single(Filter) | double(Filter, Filter)

test "a variant's cases are vetted one by one" {
  expect variant_refusal<Flexible>()
    == "`Flexible.lit` is marked, so it has to hold exactly one value."
  expect variant_refusal<Entry>()
    == "`Entry.gap` has a width or a guard, but the centres are in other cases."
  expect variant_refusal<Doubled>()
    == "`Doubled.double` is a second width, so it's unclear which applies."
}

test "a map's keys can't be marked" {
  expect vet_key<(Text, Tone)>() fails Refused { .. }
  expect vet_key<(Text, Int)>() succeeds
}

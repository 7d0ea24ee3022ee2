// Types that the tests of the survey and of the vetting both use.

import ./walk { Plan }

pub data Tone { mhz: Int }
Tone is Plan { mhz as :centre }

pub data Filter { mhz: Int }
Filter is Plan { mhz as :width }

pub type Guarding = off | custom(Int)
Guarding is Plan { custom as :guard }

pub data Label<T> { value: T }
Label<T: Plan> is Plan { value as :link }

pub data Unmarked { centre: Int, width: Int }

pub data Record<T> { value: T }
pub type Case<T> = empty | full(T)
pub type Distinct<T> = distinct T

// Only a record, a variant or a distinct type can contain itself. Each of these is all that's on
// its loop, apart from the types that it goes through.
pub data RecordLoop { next: List<RecordLoop> }
pub type VariantLoop = end | next(List<VariantLoop>)
pub type ListLoop = distinct List<ListLoop>
pub type DequeLoop = distinct Deque<DequeLoop>
pub type MapLoop = distinct Map<Int, MapLoop>
pub type BoxLoop = distinct Box<BoxLoop>?
pub type FrozenLoop = distinct Frozen<[FrozenLoop; 2]>?
pub type Ping = distinct List<Pong>
pub type Pong = distinct List<Ping>
pub type MarkedLoop = distinct List<(MarkedLoop, Tone)>

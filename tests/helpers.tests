// The ways that the tests in this folder read a report.

import flexgrid { Field, Plan, check }

pub fn field(path: Str, mhz: Int) -> Field { Field { path, mhz } }

// Returns each problem's whole message.
pub fn report_on<T: Plan>(plan: T, default_width: Int? = none) -> List<Text> {
  check(plan, default_width).map(problem => "{problem}")
}

// Returns the same messages, but cuts an overlap's down to its centres' paths and its shared links.
// A path loses its `.frequency`, as in `services[0] and services[1] on "A-B"`.
pub fn short_report_on<T: Plan>(plan: T) -> List<Text> {
  check(plan).map(problem => {
    :overlap(a, b) = problem else return "{problem}"
    ending = "{problem}".trim_prefix("slots overlap: ({a}) and ({b})")
    "{a.centre.path} and {b.centre.path}{ending}".replace(".frequency", "")
  })
}

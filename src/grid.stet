// The flexible grid of ITU-T G.694.1. All frequencies are in megahertz.

pub const anchor_mhz = 193_100_000
pub const centre_step_mhz = 6_250
pub const width_step_mhz = 12_500

pub fn is_on_grid(centre_mhz: Int) -> Bool {
  claim result == ((centre_mhz - 193_100_000) % 6_250 == 0)

  // The offset of a very negative centre doesn't fit in an Int.
  (i128(centre_mhz) - anchor_mhz) % centre_step_mhz == 0
}

pub fn is_whole_width(width_mhz: Int) -> Bool {
  claim result == (width_mhz % 12_500 == 0)

  width_mhz % width_step_mhz == 0
}

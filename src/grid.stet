// The flexible grid of ITU-T G.694.1. All frequencies are in megahertz.

pub const anchor_mhz = 193_100_000
pub const centre_step_mhz = 6_250
pub const width_step_mhz = 12_500

// These leave plenty of room around the optical bands, but not a factor of ten.
const lowest_centre_mhz = 100_000_000
const highest_centre_mhz = 400_000_000

pub fn is_in_range(centre_mhz: Int) -> Bool {
  lowest_centre_mhz <= centre_mhz <= highest_centre_mhz
}

pub fn is_on_grid(centre_mhz: Int) -> Bool {
  claim result == ((centre_mhz - 193_100_000) % 6_250 == 0)

  // The offset of a very negative centre doesn't fit in an Int.
  (i128(centre_mhz) - anchor_mhz) % centre_step_mhz == 0
}

pub fn is_whole_width(width_mhz: Int) -> Bool {
  claim result == (width_mhz % 12_500 == 0)

  width_mhz % width_step_mhz == 0
}

// Finds the sound's delay from taps that were meant to fall on some slow claps.

pub const clap_count = 10
pub const clap_gap = 800
const least_taps = 5
const earliest_tap = 200
const widest_scatter = 80

// `taps` are milliseconds from the first clap. Gives none unless most of them agree.
pub fn measured_delay(taps: [Int]) -> Int? {
  errors = taps.map(tap => (tap + earliest_tap).floor_mod(clap_gap) - earliest_tap).sorted()
  median = try errors.get(errors.size / 2)
  agreeing = errors.count(error => (error - median).abs() <= widest_scatter)
  if agreeing < least_taps or 2 * agreeing <= errors.size { return none }
  (median + 5).floor_div(10) * 10
}

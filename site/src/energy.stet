// Decibels are logarithms, so levels are averaged by the sound energy that they stand for.
import ./units { Decibels, Level, to_float }

// The energy of a sound, as a multiple of the energy at 0 dB.
fn energy_of(level: Level) -> F64 { 10.0.pow(to_float(level) / 10.0) }

fn unrounded_mean(levels: [Level]) -> F64 {
  10.0 * (levels.sum(energy_of) / F64(levels.size)).log10()
}

// The level of the mean energy, to the nearest tenth of a decibel.
pub fn mean(levels: [Level]) -> Level {
  require not levels.is_empty()
  tested claim any level in levels { level <= result }
  tested claim any level in levels { level >= result }

  Decibels.from_float(unrounded_mean(levels), :half_up) else panic("a mean energy is finite")
}

// A mean can be exactly on a half, as that of equal levels can, and floating point may leave it
// just short. This is well over that error, in decibels, for a thousand levels.
const float_error = 1e-11

// The level of the mean energy, to the nearest whole decibel, with halves rounded up.
pub fn whole_mean(levels: [Level]) -> Level {
  require not levels.is_empty()

  whole = (unrounded_mean(levels) + 0.5 + float_error).floor()
  Decibels.from_float(whole, :half_up) else panic("a mean energy is finite")
}

// The percentage of all the levels' energy that one of them supplies.
pub fn share(level: Level, levels: [Level]) -> F64 {
  100.0 * energy_of(level) / levels.sum(energy_of)
}

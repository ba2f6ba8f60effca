// Decibels are logarithms, so levels are averaged by the sound energy that they stand for.
import ./units { Decibels, Level, to_float }

// The energy of a sound, as a multiple of the energy at 0 dB.
fn energy_of(level: Level) -> F64 { 10.0.pow(to_float(level) / 10.0) }

// The level of the mean energy, to the nearest tenth of a decibel.
pub fn mean(levels: [Level]) -> Level {
  require not levels.is_empty()
  tested claim any level in levels { level <= result }
  tested claim any level in levels { level >= result }

  mean_energy = levels.sum(energy_of) / F64(levels.size)
  Decibels.from_float(10.0 * mean_energy.log10(), :half_up) else panic("a mean energy is finite")
}

// The percentage of all the levels' energy that one of them supplies.
pub fn share(level: Level, levels: [Level]) -> F64 {
  100.0 * energy_of(level) / levels.sum(energy_of)
}

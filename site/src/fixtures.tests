// Small recordings for the rules' tests. Times are given in seconds after midnight.
import ./corrections { CorrectedRecording, Roster }
import ./recording { Peak, Reading, Recording, Train, loudest }
import ./units { Level, WindSpeed, second }

pub fn trains_at(seconds: [Int]) -> List<Train> {
  seconds.map(at => Train { name: "Train at {at}", at: at * second })
}

// A peak with a reading each second, over a background of 45 dB.
pub fn peak_from(start: Int, levels: [Level], wind: WindSpeed? = 2.0) -> Peak {
  readings = List.filled_by(levels.size, i => {
    Reading { at: (start + i) * second, level: levels[i], wind }
  })

  Peak { at: loudest(readings).at, readings, background: 45.0 }
}

pub fn recording_of(peaks: [Peak], trains: [Train]) -> Recording {
  Recording { start: 0, end: 86_000 * second, peaks, trains }
}

// A recording as the rules see it before any correction is made.
pub fn uncorrected(loaded: Recording) -> CorrectedRecording {
  Roster(loaded, []).applied_to(loaded)
}

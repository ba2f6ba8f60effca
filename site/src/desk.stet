// The page's state: the survey that's open, its review, and the peak that's being looked at.
import ./detection
import ./outcome { conclude }
import ./passes { assess_all }
import ./plot
import ./review { Review }
import ./rule { Rule }
import ./sample

pub live recording = Frozen.of(detection.make_recording(sample.readings(), sample.trains()))
pub live current = Review(@recording, Rule {})
pub live rule = @current.rule
pub live all_passes = assess_all(@recording, @current)
pub live result = conclude(@all_passes, @rule)
pub live level_axis = plot.level_axis(@recording)

var chosen: Size = 0

pub live selected = @all_passes.get(@chosen)

pub fn select(peak: Size) { @chosen = peak }

pub fn train_name(train: Size?) -> Text { @recording.trains[train else return "No train"].name }

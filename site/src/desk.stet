// The review of the open survey, and the peak that's being looked at.
import ./library
import ./outcome { conclude }
import ./passes { assess_all }
import ./plot

pub live recording = library.open_recording
pub live current = library.survey.review
pub live rule = @current.rule
pub live all_passes = assess_all(@recording, @current)
pub live result = conclude(@all_passes, @rule)
pub live level_axis = plot.level_axis(@recording)

var chosen: Size = 0

pub live selected = @all_passes.get(@chosen)

pub fn select(peak: Size) { @chosen = peak }

// Picks up where the survey that has just been opened was left.
pub fn start_over() {
  @chosen = @all_passes.find_where(pass => pass.verdict == :waiting) else 0
}

pub fn train_name(train: Size?) -> Text { @recording.trains[train else return "No train"].name }

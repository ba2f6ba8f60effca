import ./detection
import ./passes { Flag, assess_all }
import ./review { Review }
import ./rule { Rule }

test "the sample has a peak for each sound, and one pass with each flag" {
  recording = detection.make_recording(readings(), trains())
  found = assess_all(recording, Review(recording, Rule {}))

  // Two trains overlap, and a crow and a gust each come with a train.
  expect found.size == services.size + intruders.size - 3

  flagged = Flag.all.map(flag => {
    found
      .filter(pass => pass.has_flag(flag))
      .filter_map(pass => pass.train)
      .map(i => services[i].name)
  })

  expect flagged == [["Nozomi 317"], ["Nozomi 208"], ["Kodama 706"], ["Hikari 636"]]
}

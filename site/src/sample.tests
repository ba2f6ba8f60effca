import ./detection
import ./fixtures { uncorrected }
import ./meter_log
import ./passes { Flag, assess_all }
import ./review { Review }
import ./rule { Rule }
import ./train_times

test "the sample has a peak for each sound, and one pass with each flag but No wind reading" {
  loaded = detection.make_recording(readings(), trains())
  found = assess_all(uncorrected(loaded), Review(loaded, Rule {}))

  // Two trains overlap, and a crow and a gust each come with a train.
  expect found.size == services.size + intruders.size - 3

  flagged = Flag.all.map(flag => {
    found
      .filter(pass => pass.has_flag(flag))
      .filter_map(pass => pass.train)
      .map(i => services[i].name)
  })

  expect flagged == [["Nozomi 317"], ["Nozomi 208"], [], ["Kodama 706"], ["Hikari 636"]]
}

test "the sample's files read back as the sample" {
  log = meter_log.read(readings_file())
  expect log.readings == readings()
  expect train_times.place(train_times.read(trains_file()), log) == trains()
}

import ./fixtures { trains_at }
import ./units { second }

test "the likely train is the nearest within a minute, or the earlier of two" {
  trains = trains_at([100, 140, 400])
  expect likely_train(trains, 121 * second) == 1
  expect likely_train(trains, 120 * second) == 0
  expect likely_train(trains, 460 * second) == 2
  expect likely_train(trains, 460 * second + 1) is none
  expect likely_train([], 0) is none
}

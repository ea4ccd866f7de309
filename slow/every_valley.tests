// The gate listens to some of the valleys, and this to all of them. It takes about ten minutes:
//     stet test --optimized slow/every_valley.tests
import ../site/src/audio/chorus { Mixers, expect_true_strokes }
import ../site/src/audio/mixer { Mixer }
import ../site/src/audio/starts { expect_a_clear_start }
import ../site/src/world/valley { last_number }

test "two landmarks stand out at every start" {
  set_time_limit(2h)

  mixer = Mixer(48000.0)
  for number in 1..=last_number { expect_a_clear_start(mixer, number) }
}

test "from every start, each bell in earshot is heard to strike its count, on time" {
  set_time_limit(2h)

  mixers = Mixers(44100.0)
  for number in 1..=last_number { expect_true_strokes(mixers, number) }
}

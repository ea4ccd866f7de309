// The gate listens to some of the valleys, and this to all of them. It takes a few minutes:
//     stet test --optimized slow/every_valley.tests
import ../site/src/audio/mixer { Mixer }
import ../site/src/audio/starts { expect_a_clear_start }
import ../site/src/world/valley { last_number }

test "two landmarks stand out at every start" {
  set_time_limit(30m)

  mixer = Mixer(48000.0)
  for number in 1..=last_number { expect_a_clear_start(mixer, number) }
}

#!/bin/sh
# The gate listens to some of the valleys, and this to all of them, in 15 to 25 minutes.
# It works on a copy, since the gate would run any .tests file that's in the project.
set -e
source=$(dirname "$0")/../site/src
copy=$(mktemp -d)
trap 'rm -rf "$copy"' EXIT
cp -R "$source/audio" "$source/world" "$copy"
cat > "$copy/every_valley.tests" <<'END'
import ./audio/chorus { Mixers, expect_true_strokes }
import ./audio/mixer { Mixer }
import ./audio/starts { expect_a_clear_start }
import ./world/valley { last_number }

test "two landmarks stand out at every start" {
  set_time_limit(2h)

  mixer = Mixer(48000.0)
  for number in 1..=last_number { expect_a_clear_start(mixer, number) }
}

test "from every start, each bell in earshot is heard to strike its count, on time" {
  set_time_limit(2h)

  mixers = Mixers(44100.0)
  for number in 1..=last_number { expect_true_strokes(mixers, number) }
}
END
cd "$copy"
stet test --optimized every_valley.tests --only every

// When a bell is struck between two times on the ringer's clock, if he's asked every 3 ms.
fn strokes(bell: Bell, from_ms: Int, to_ms: Int, skipped_at: fn(Int) -> Int) -> List<Int> {
  var ringer = Ringer(bell), times = List<Int>()
  for now_ms in from_ms..to_ms by 3 {
    if ringer.strike(now_ms, skipped_at(now_ms)) { times.push(ringer.last_ms) }
  }

  times
}

test "while the clock is steady, he keeps to the timetable" {
  for bell in Bell.all {
    expect strokes(bell, -500, 21500, _ => 0) == bell.peal() + bell.peal().map(ms => ms + 11000)
  }
}

test "a jump either way leaves a peal whole, and the next is on time by the new clock" {
  expect strokes(:chapel, 0, 18000, ms => if ms < 5000 { 0 } else { 2000 })
    == [4800, 5900, 13800, 14900]
  expect strokes(:chapel, 0, 20000, ms => if ms < 5000 { 0 } else { -2000 })
    == [4800, 5900, 17800, 18900]
}

test "a peal that he's a second late for is rung late, and one that he's later for is left out" {
  expect strokes(:church, 1000, 10000, _ => 0) == [1000, 2500, 4000]
  expect strokes(:church, 1001, 15000, _ => 0) == [11000, 12500, 14000]
}

test "a jump to the next peal's time doesn't run two peals together" {
  expect strokes(:church, 0, 9000, ms => if ms < 3500 { 0 } else { 7000 }) == [0, 1500, 3000]
  expect strokes(:church, 0, 9100, ms => if ms < 3500 { 0 } else { 5500 })
    == [0, 1500, 3000, 6000, 7500, 9000]
}

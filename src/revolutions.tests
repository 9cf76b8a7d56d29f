import ./readings { full_turn }

const ten_hertz = 10 * full_turn

// Takes each reading's time and angle, and returns the angles in each revolution.
fn split(shots: [(Int, Int)], spin_rate: SpinRate = ten_hertz) -> List<List<Int>> {
  var splitter = Splitter.new(1_000_000), found = List<Revolution>()
  for (time, angle) in shots {
    reading = Reading { time, angle, distance: none }
    if splitter.is_ended_by(reading, spin_rate) {
      found.push(splitter.finish() else panic("only a revolution that's under way can end"))
    }

    splitter.add(reading)
  }

  if splitter.finish() is some(finished) { found.push(finished) }
  found.map(revolution => revolution.readings.map(reading => Int(reading.angle)))
}

test "a reading at exactly zero begins the new revolution" {
  expect split([(0, 35_856), (200, 35_928), (400, 0), (600, 72)]) == [[35_856, 35_928], [0, 72]]
}

test "a little backward jitter doesn't end a revolution" {
  expect split([(0, 9000), (200, 8990), (400, 9144)]) == [[9000, 8990, 9144]]
}

test "lost packets end a revolution only if zero went by" {
  expect split([(0, 1000), (75_000, 28_000)]) == [[1000, 28_000]]
  expect split([(0, 10_000), (75_000, 1000)]) == [[10_000], [1000]]
  expect split([(0, 10_000), (102_500, 10_900)]) == [[10_000], [10_900]]
}

test "a clock that goes back or stands still ends a revolution" {
  expect split([(500, 100), (each(0, 500), 172)]) == [[100], [172]]
}

test "a stalled sensor's readings come out after the longest sweep time" {
  expect split([(0, 5), (1_000_000, 5), (1_000_001, 5)], spin_rate: 0) == [[5, 5], [5]]
}

type Step = Int where 50 <= it <= 200
type Lost = Int where 0 <= it <= 1500
type Wobble = Int where -3 <= it <= 3

test "revolutions are those of a sensor that loses readings and misjudges its own speed" (
  step: Step,
  percent_error: Wobble,
  losses: List<Lost>,
) {
  var shots = List<(Int, Int)>(), shot = 0
  for lost in losses {
    shot += lost + 1
    shots.push((shot * 200, shot * step))
  }

  expected = shots
    .chunks_by(((_, turned)) => turned / full_turn)
    .map(run => run.map(((_, turned)) => turned % full_turn))

  reported = shots.map(((time, turned)) => (time, turned % full_turn))
  expect split(reported, spin_rate: step * 50 * (100 + percent_error)) == expected
}

import math { pi }
import ./readings { Reading }
import ./revolutions { Splitter }

// With these wheels, 100 ticks in opposite directions make a quarter turn.
const robot = Settings(pi / 2.0, 200.0)

fn poses_at(times: [Int], samples: [(Int, i32, i32)], settings: Settings = robot) -> List<Pose> {
  var splitter = Splitter.new(1_000_000)
  for time in times { splitter.add(Reading { time, angle: 0, distance: none }) }

  revolution = splitter.finish() else panic("there are readings")
  log = samples.map(((time, left, right)) => WheelSample { time, left, right })
  sensor_poses(revolution, log, settings, 0)
}

fn Pose.is_at(self, x: F64, y: F64, degrees: F64) -> Bool {
  (@x - x).hypot(@y - y) < 1e-6 and (@heading.to_degrees() - degrees).abs() < 1e-6
}

test "driving straight leaves the earlier poses behind" {
  poses = poses_at([25, 50, 75], [(0, 0, 0), (100, 400, 400)], Settings(1.0, 200.0))
  expect poses[0].is_at(-200.0, 0.0, 0.0)
  expect poses[1].is_at(-100.0, 0.0, 0.0)
  expect poses[2].is_at(0.0, 0.0, 0.0)
}

test "a turn about the left wheel follows a circle, with no need for samples along it" {
  poses = poses_at([0, 50, 100], [(0, 0, 0), (100, 0, 400)])
  expect poses[0].is_at(0.0, 200.0, -180.0)
  expect poses[1].is_at(-100.0, 100.0, -90.0)
}

test "a sensor that's off the axle swings around when the robot turns on the spot" {
  turn: [(Int, i32, i32)] = [(0, 0, 0), (100, -100, 100)]
  ahead = Settings { ..robot, sensor_forward: 50.0 }
  expect poses_at([0, 100], turn)[0].is_at(0.0, 0.0, -90.0)
  expect poses_at([0, 100], turn, ahead)[0].is_at(-50.0, -50.0, -90.0)
  expect poses_at([0, 100], turn, Settings { ..robot, sensor_left: 50.0 })[0]
    .is_at(50.0, -50.0, -90.0)

  expect poses_at([0, 100], turn, Settings { ..ahead, sensor_heading: 9000 })[0]
    .is_at(-50.0, 50.0, -90.0)
}

test "a change of motion partway through is followed" {
  poses = poses_at([0, 100], [(0, 0, 0), (50, 100, 100), (100, 0, 200)])
  expect poses[0].is_at(0.0, 50.0 * pi, -90.0)
}

test "one reading at the time of one sample needs no other" {
  expect poses_at([7], [(7, 1, 2)])[0].is_at(0.0, 0.0, 0.0)
}

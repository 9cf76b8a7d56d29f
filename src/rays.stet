// Works out how each reading's beam looks from the sweep's final position.
//
// A beam is the line that the laser went along for one reading, with or without an echo. A ray is
// the bearings at which that beam is seen. If the sensor hasn't moved, it looks straight along the
// beam, and they're all the same. Otherwise it sees the beam from the side, so its parts are at
// different bearings.

import ./motion { Pose }
import ./placement { beam_of, is_ray_of }
import ./readings { Micros, Reading, to_radians }

// This leaves room to add a turn.
pub type RayBearing = Int where -(1 << 60) <= it <= 1 << 60

pub data Ray {
  // The reading's time. A long pause between two rays shows that readings were lost there.
  time: Micros,
  // The bearing of the beam's near end, which is where it leaves the circle of `min_range`.
  near: RayBearing,
  // The bearing that the beam tends to far away, which is its own direction.
  far: RayBearing,
  // The bearing of what the beam hit, if an echo came back.
  echo: RayBearing?,
  passed: Passed? = none,
}

// A beam that the sensor has since moved along or past. It's seen behind the sensor from its
// `start` to its `entry` into the circle of `min_range`, and again from its `exit` outward.
pub data Passed { start: RayBearing, entry: RayBearing, exit: RayBearing }

pub fn Ray.lowest(self) -> RayBearing { min(min(@near, @far), @echo else @far) }
pub fn Ray.highest(self) -> RayBearing { max(max(@near, @far), @echo else @far) }

pub fn reported_ray(reading: Reading) -> Ray {
  angle = reading.angle
  Ray {
    time: reading.time,
    near: angle,
    far: angle,
    echo: if reading.distance is none { none } else { angle },
  }
}

// Returns how a beam that was fired from `pose` looks from the origin.
pub fn moved_ray(reading: Reading, pose: Pose, min_range: F64) -> Ray {
  claim is_ray_of(result, beam_of(reading, pose), reading.distance, min_range)

  // Where the beam began, measured along it and to its left.
  direction = to_radians(reading.angle) + pose.heading
  along = pose.x * direction.cos() + pose.y * direction.sin()
  beside = pose.y * direction.cos() - pose.x * direction.sin()

  // The beam's near end is where it leaves the circle of `min_range` about the origin. If the
  // sensor has moved further than that, the circle is widened to reach where it was, so that the
  // near ends of neighboring beams stay close. `passed` has what that leaves out.
  near_along = max(min_range * min_range - beside * beside, along * along).sqrt()

  crossing = max(min_range * min_range - beside * beside, 0.0).sqrt()
  passed = if along < -crossing {
    Passed {
      start: to_bearing(direction + beside.atan2(along)),
      entry: to_bearing(direction + beside.atan2(-crossing)),
      exit: to_bearing(direction + beside.atan2(crossing)),
    }
  } else {
    none
  }

  Ray {
    time: reading.time,
    near: to_bearing(direction + beside.atan2(near_along)),
    far: to_bearing(direction),
    echo: reading.distance.map(
      distance => to_bearing(direction + beside.atan2(along + F64(distance)))
    ),
    passed,
  }
}

pub fn to_bearing(radians: F64) -> RayBearing {
  (radians.to_degrees() * 100.0).round().to_int(-(1 << 60), 1 << 60)
    else panic("the settings' ranges limit how far a robot can turn in one sweep")
}

// Finds the directions about which a sweep says nothing.

import ./readings { Angle, full_turn }
import ./sectors { Bearing, Sector, add_arc, covers }

// This leaves room to add a turn.
pub type RayBearing = Int where -(1 << 60) <= it <= 1 << 60

// One reading's beam, as seen from the sweep's final position. If it was fired from somewhere else,
// it's seen from the side, and so stretches over all the bearings between its two ends.
pub data Ray { near: RayBearing, far: RayBearing, echo: RayBearing? }

fn Ray.lowest(self) -> RayBearing { min(min(@near, @far), @echo else @far) }
fn Ray.highest(self) -> RayBearing { max(max(@near, @far), @echo else @far) }

// Takes the rays in the order that they were fired.
pub fn blind_sectors(rays: [Ray], max_gap: Angle) -> List<Sector> {
  proved require rays.size > 0

  // Whatever swallowed a beam could be anywhere along it, so all of the beam is blind.
  claim every ray in rays {
    if ray.echo is none { is_hidden(ray, result) }
  }

  // A direction is only left open if there's a real echo beside it.
  claim every angle in 0..full_turn { covers(result, angle) or has_echo_by(rays, angle, max_gap) }

  var blind = List<Sector>()
  for at, ray in rays {
    invariant every bearing in position(rays, 0)..position(rays, at) {
      covers(blind, bearing) or has_echo_by(rays, bearing, max_gap)
    }

    if ray.echo is none { add_arc(edit blind, ray.lowest(), ray.highest()) }

    // The last ray's neighbor is the first one, a turn later.
    (next, shift) = if at + 1 < rays.size { (rays[at + 1], 0) } else { (rays[0], full_turn) }
    if unseen_between(ray, next, shift, max_gap) is some((first, last)) {
      add_arc(edit blind, first, last)
    }
  }

  // The rays went once round from the first one, so they passed every angle.
  prove every angle in 0..full_turn {
    covers(blind, angle) or has_echo_by(rays, angle, max_gap)
  } by {
    spec passed = position(rays, 0) + (angle - position(rays, 0)).floor_mod(full_turn)
    prove covers(blind, passed) or has_echo_by(rays, passed, max_gap)
  }

  sectors.merged(blind)
}

// `shift` is added to each of the second ray's bearings.
fn unseen_between(ray: Ray, next: Ray, shift: Int, max_gap: Angle) -> (Bearing, Bearing)? {
  require 0 <= shift <= full_turn

  are_close = max(next.near - ray.near, next.far - ray.far) + shift <= max_gap
  if are_close and ray.echo is some(from) and next.echo is some(to) {
    // The robot may have moved to where it looks behind an edge that hid something from the beams.
    return if to + shift - from > max_gap { (from, to + shift) } else { none }
  }

  (ray.lowest(), next.highest() + shift)
}

pub spec fn is_hidden(ray: Ray, blind: [Sector]) -> Bool {
  every bearing in min(ray.near, ray.far)..=max(ray.near, ray.far) { covers(blind, bearing) }
}

pub spec fn has_echo_by(rays: [Ray], bearing: Int, max_gap: Int) -> Bool {
  any ray in rays {
    ray.echo is some(echo) and (bearing - echo).floor_mod(full_turn) <= max_gap
  }
}

// How far round the sweep has got at this ray. One past the end is the first ray again.
spec fn position(rays: [Ray], at: Int) -> Int {
  if at < rays.size {
    rays[at].echo else rays[at].far
  } else {
    (rays[0].echo else rays[0].far) + full_turn
  }
}

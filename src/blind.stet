// Finds the directions about which a sweep says nothing. It works on one ray for each reading,
// and rays.stet says what those are.

import ./packets { readings_per_packet }
import ./rays { Passed, Ray }
import ./readings { Angle, full_turn }
import ./sectors { Bearing, Sector, add_arc, covers }

// Takes the rays in the order of their readings.
pub fn blind_sectors(rays: [Ray], max_gap: Angle) -> List<Sector> {
  proved require rays.size > 0

  // Whatever swallowed a beam could be anywhere along it, so all of the beam is blind.
  claim every ray in rays {
    if ray.echo is none { is_hidden(ray, result) }
  }

  // A direction is only left open if there's a real echo beside it.
  claim every angle in 0..full_turn { covers(result, angle) or has_echo_by(rays, angle, max_gap) }

  var blind = List<Sector>()
  for at, ray in rays {
    invariant every bearing in position(rays, 0)..position(rays, at) {
      covers(blind, bearing) or has_echo_by(rays, bearing, max_gap)
    }

    if ray.echo is none { add_arc(edit blind, ray.lowest(), ray.highest()) }

    // The last ray's neighbor is the first one, a turn later.
    (next, shift) = if at + 1 < rays.size { (rays[at + 1], 0) } else { (rays[0], full_turn) }

    // Where readings were lost, the robot may have moved sideways and left a strip between two
    // beams. Successive readings leave none, though their beams' near ends can be far apart if they
    // graze `min_range`.
    are_close = next.far - ray.far + shift <= max_gap
      and (next.near - ray.near + shift <= max_gap or is_followed_at_once(rays, at))

    if are_close and ray.echo is some(from) and next.echo is some(to) {
      // The robot may now look behind an edge that hid something from the beams.
      if to + shift - from > max_gap { add_arc(edit blind, from, to + shift) }
    } else {
      add_arc(edit blind, ray.lowest(), next.highest() + shift)
      add_passed(edit blind, ray)
      add_passed(edit blind, next)
    }
  }

  // The rays went once round from the first one, so they passed every angle.
  prove every angle in 0..full_turn {
    covers(blind, angle) or has_echo_by(rays, angle, max_gap)
  } by {
    spec bearing = position(rays, 0) + (angle - position(rays, 0)).floor_mod(full_turn)
    prove covers(blind, bearing) or has_echo_by(rays, bearing, max_gap)
  }

  sectors.merged(blind)
}

// Returns whether no reading was lost between this ray and the next. They're lost a packet at a
// time, so the steps on either side of a loss show the usual pace. Half a packet allows for uneven
// times.
fn is_followed_at_once(rays: [Ray], at: Size) -> Bool {
  step = time_to_next(rays, at) else return false
  usual = max(time_to_next(rays, at - 1) else 0, time_to_next(rays, at + 1) else 0)
  step.ceil_div(readings_per_packet / 2) <= usual
}

fn time_to_next(rays: [Ray], at: Int) -> Int? {
  from = try rays.get(at)
  (try rays.get(at + 1)).time - from.time
}

fn add_passed(edit blind: List<Sector>, ray: Ray) {
  claim is_hidden_where_passed(ray, blind)
  claim every bearing: Int {
    if covers(old blind, bearing) { covers(blind, bearing) }
  }

  Passed { start, entry, exit } = ray.passed else return
  add_arc(edit blind, min(start, entry), max(start, entry))
  add_arc(edit blind, min(exit, ray.far), max(exit, ray.far))
}

pub spec fn is_hidden(ray: Ray, blind: [Sector]) -> Bool {
  covers_between(blind, ray.near, ray.far) and is_hidden_where_passed(ray, blind)
}

spec fn is_hidden_where_passed(ray: Ray, blind: [Sector]) -> Bool {
  if ray.passed is some(passed) {
    covers_between(blind, passed.start, passed.entry)
      and covers_between(blind, passed.exit, ray.far)
  }
}

spec fn covers_between(blind: [Sector], a: Int, b: Int) -> Bool {
  every bearing in min(a, b)..=max(a, b) { covers(blind, bearing) }
}

pub spec fn has_echo_by(rays: [Ray], bearing: Int, max_gap: Int) -> Bool {
  any ray in rays {
    ray.echo is some(echo) and (bearing - echo).floor_mod(full_turn) <= max_gap
  }
}

// How far round the sweep has got at this ray. One past the end is the first ray again.
spec fn position(rays: [Ray], at: Int) -> Int {
  if at < rays.size {
    rays[at].echo else rays[at].far
  } else {
    (rays[0].echo else rays[0].far) + full_turn
  }
}

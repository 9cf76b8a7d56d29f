// Sets of directions, kept as sectors of the circle.

import ./readings { Angle, full_turn }

// An angle that isn't wrapped at zero, so that a difference says which way round, and how far.
pub type Bearing = Int where -(1 << 61) <= it <= 1 << 61

// The angles from `first` to `last`, including both. A sector never crosses zero.
pub data Sector { first: Angle, last: Angle }

// Returns whether the angle is in one of the sectors. It may be negative, or over a full turn.
pub fn is_in_sectors(sectors: [Sector], angle: Int) -> Bool {
  claim result == covers(sectors, angle)

  wrapped = angle.floor_mod(full_turn)
  sectors.any(sector => sector.first <= wrapped <= sector.last)
}

// Returns how far apart two angles are, the shorter way round.
pub fn separation(a: Angle, b: Angle) -> Int {
  difference = (a - b).abs()
  min(difference, full_turn - difference)
}

// Returns whether any of the sector is at most `spread` from `center`.
pub fn Sector.is_near(self, center: Angle, spread: Int) -> Bool {
  claim result == any angle in @first..=@last { is_in_range(angle, center, spread) }

  if @last < @first { return false }
  if @first <= center <= @last { return spread >= 0 }
  min(separation(@first, center), separation(@last, center)) <= spread
}

// Adds the bearings from `first` to `last`. There are none if `last` is the lower.
pub fn add_arc(edit sectors: List<Sector>, first: Bearing, last: Bearing) {
  claim every bearing in first..=last { covers(sectors, bearing) }
  claim every bearing: Int {
    if covers(old sectors, bearing) { covers(sectors, bearing) }
  }

  if last < first { return }
  (from, to) = (first.floor_mod(full_turn), last.floor_mod(full_turn))
  if last - first >= full_turn {
    sectors.push(Sector { first: 0, last: full_turn - 1 })
  } else if from <= to {
    sectors.push(Sector { first: from, last: to })
  } else {
    sectors.push(Sector { first: from, last: full_turn - 1 })
    sectors.push(Sector { first: 0, last: to })
  }
}

// Returns the same angles in order, with the sectors that overlap or touch joined up.
pub fn merged(sectors: [Sector]) -> List<Sector> {
  claim every bearing: Int { covers(result, bearing) == covers(sectors, bearing) }

  sorted = sectors.sorted_by(sector => sector.first)
  var joined = List<Sector>()
  for at, sector in sorted {
    invariant every bearing: Int { covers(joined, bearing) == covers(sorted[..at], bearing) }
    invariant if at < sorted.size and joined.last() is some(top) { top.first <= sorted[at].first }

    if edit joined.last() is some(top) and sector.first <= top.last + 1 {
      top.last = max(top.last, sector.last)
    } else {
      joined.push(sector)
    }
  }

  joined
}

pub spec fn covers(sectors: [Sector], bearing: Int) -> Bool {
  any sector in sectors { sector.first <= bearing.floor_mod(full_turn) <= sector.last }
}

// Turning from `direction` by at most `spread`, one way or the other, reaches `angle`.
pub spec fn is_in_range(angle: Int, direction: Int, spread: Int) -> Bool {
  (angle - direction).floor_mod(full_turn) <= spread
    or (direction - angle).floor_mod(full_turn) <= spread
}

import ./rays { RayBearing }

// The sensor turns a degree in 100 microseconds.
fn hit(bearing: RayBearing) -> Ray {
  Ray { time: full_turn + bearing, near: bearing, far: bearing, echo: bearing }
}

fn miss(bearing: RayBearing) -> Ray { Ray { ..hit(bearing), echo: none } }

// A ray at each whole degree.
fn degrees(from: Int, to: Int) -> List<Ray> {
  List.filled_by(to - from, i => hit((from + i) * 100))
}

fn blind(rays: [Ray]) -> List<(Int, Int)> {
  blind_sectors(rays, 300).map(sector => (Int(sector.first), Int(sector.last)))
}

test "a circle of echoes has no blind sector, even if it overlaps itself" {
  expect blind(degrees(each(0, -20), 360)).is_empty()
}

test "a missing echo is blind from one neighbor to the other" {
  expect blind(degrees(0, 90) + [miss(9000)] + degrees(91, 360)) == [(8900, 9100)]
}

test "a missing echo at either end is blind across zero" {
  expect blind([miss(0)] + degrees(1, 360)) == [(0, 100), (35_900, 35_999)]
  expect blind(degrees(0, 359) + [miss(35_900)]) == [(0, 0), (35_800, 35_999)]
}

test "a missing echo stays blind where the sweep's overlap has an echo" {
  expect blind([hit(-2100), miss(-2000)] + degrees(-19, 360)) == [(33_900, 34_100)]
}

test "a missing echo that's seen from the side is blind along its whole beam" {
  swallowed = Ray { ..miss(9000), near: 11_000 }
  expect blind(degrees(0, 90) + [swallowed] + degrees(91, 360)) == [(8900, 11_000)]
}

test "a gap is blind if it's wider than the limit" {
  expect blind(degrees(0, 91) + degrees(93, 360)).is_empty()
  expect blind(degrees(0, 91) + [hit(9301)] + degrees(94, 360)) == [(9000, 9301)]
}

test "the part of the circle that wasn't swept is blind" {
  expect blind(degrees(10, 350)) == [(0, 1000), (34_900, 35_999)]
  expect blind([each(hit(500), miss(500))]) == [(0, 35_999)]
}

test "a strip between the last beam and the first is blind, though they're parallel" {
  expect blind([Ray { ..hit(0), near: 2000 }] + degrees(1, 360)) == [(0, 2000), (35_900, 35_999)]
}

test "near ends that are far apart are blind only after a pause of over half a packet" {
  (pause, expected) = each((100, List<(Int, Int)>()), (800, []), (801, [(8000, 9100)]))
  later = degrees(91, 360).map(ray => Ray { ..ray, time: ray.time - 100 + pause })
  expect blind(degrees(0, 90) + [Ray { ..hit(9000), near: 8000 }] + later) == expected
}

test "the first and last steps of a sweep are judged by the one step beside them" {
  (pause, is_blind) = each((100, false), (1700, true))
  first = Ray { ..hit(0), time: hit(100).time - pause, near: -1000 }
  expect blind([first] + degrees(1, 360)).is_empty() != is_blind

  last = Ray { ..hit(35_900), time: hit(35_800).time + pause, near: 36_900 }
  expect blind(degrees(0, 359) + [last]).is_empty() != is_blind
}

test "what an edge hid from the beams is blind" {
  edge = Ray { ..hit(9000), echo: 8500 }
  expect blind(degrees(0, 90) + [edge] + degrees(91, 360)) == [(8500, 9100)]
}

fn of_arcs(arcs: [(Int, Int)]) -> List<(Int, Int)> {
  var sectors = List<Sector>()
  for (first, last) in arcs { add_arc(edit sectors, first, last) }
  merged(sectors).map(sector => (Int(sector.first), Int(sector.last)))
}

test "an arc across zero becomes two sectors" {
  expect of_arcs([each((-100, 50), (35_900, 36_050))]) == [(0, 50), (35_900, 35_999)]
}

test "an arc of a full turn or more covers everything" {
  expect of_arcs([(100, each(36_099, 36_100, 1 << 61))]) == [(0, 35_999)]
  expect of_arcs([(100, 36_098)]) == [(0, 98), (100, 35_999)]
}

test "a backward arc covers nothing" { expect of_arcs([(100, 99)]).is_empty() }

test "sectors that overlap or touch are joined" {
  expect of_arcs([(32, 40), (10, 20), (12, 15), (21, 30)]) == [(10, 30), (32, 40)]
}

test "both ends are in a sector, at any number of turns" {
  sectors = [Sector { first: 10, last: 20 }]
  turns = each(-1, 0, 2) * full_turn
  expect [9, 10, 20, 21].map(angle => is_in_sectors(sectors, turns + angle))
    == [false, true, true, false]
}

test "merged sectors are in order and apart" (arcs: List<(i16, i16)>) {
  sectors = of_arcs(arcs.map(((first, last)) => (Int(first), Int(last))))
  expect sectors.all(((first, last)) => first <= last)
  for i in 1..sectors.size { expect sectors[i - 1].1 + 1 < sectors[i].0 }
}

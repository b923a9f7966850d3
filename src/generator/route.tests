expect stops(6, 3, :circuit) == [0, 1, 2, 3, 0, 4, 5, 0]
expect stops(6, 3, :ladder) == [0, 1, 2, 3, 2, 1, 0, 4, 5, 4, 0]
expect stops(6, 3, :step) == [0, 1, 0, 1, 2, 1, 2, 3, 2, 3, 0, 4, 0, 4, 5, 4, 5, 0]
expect stops(4, 1, :circuit) == [0, 1, 0, 2, 0, 3, 0]
expect stops(2, Int.max_value(), :ladder) == [0, 1, 0]

test "the meter sees no more than a loop's stations between two visits to the base" {
  per_loop = each(1..8)
  var since_base = Set<Int>()
  for station in stops(each(2..20), per_loop, each(Pattern.all)) {
    if station == base { since_base = Set() } else { _ = since_base.add(station) }
    expect since_base.size <= per_loop
  }
}

expect stops(6, 3, :circuit) == [0, 1, 2, 3, 0, 4, 5, 0]
expect stops(6, 3, :ladder) == [0, 1, 2, 3, 2, 1, 0, 4, 5, 4, 0]
expect stops(6, 3, :step) == [0, 1, 0, 1, 2, 1, 2, 3, 2, 3, 0, 4, 0, 4, 5, 4, 5, 0]
expect stops(4, 1, :circuit) == [0, 1, 0, 2, 0, 3, 0]
expect stops(2, Int.max_value(), :ladder) == [0, 1, 0]

fn loop_ends(route: [Size]) -> List<Size> {
  var ends: List<Size> = [end_of_loop(route, 0)]
  while ends[ends.size - 1] < route.size - 1 { ends.push(end_of_loop(route, ends[ends.size - 1])) }
  ends
}

expect loop_ends(stops(6, 3, :circuit)) == [4, 7]
expect loop_ends(stops(6, 3, :ladder)) == [6, 10]
expect loop_ends(stops(6, 3, :step)) == [10, 17]
expect loop_ends(stops(3, 1, :step)) == [4, 8]
expect loop_ends(stops(2, 1, :circuit)) == [2]

test "the meter sees no more than a loop's stations between two visits to the base" {
  per_loop = each(1..8)
  var since_base = Set<Int>()
  for station in stops(each(2..20), per_loop, each(Pattern.all)) {
    if station == base { since_base = Set() } else { _ = since_base.add(station) }
    expect since_base.size <= per_loop
  }
}

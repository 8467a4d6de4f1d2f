test "one pivot, or none, needs no track" {
  expect link([]).is_empty() and link([Point(5, 5)]).is_empty()
}

test "every center can be reached from the first" (places: List<(u8, u8)>) {
  centers = [Point(0, 0)] + places.map(((x, y)) => Point(x, y))
  var reached: List<Point> = [centers[0]]
  for track in link(centers) {
    expect reached.has(track.from)
    reached.push(track.to)
  }

  expect reached.size == centers.size and centers.all(center => reached.has(center))
}

test "the tracks are as short as Kruskal's algorithm makes them" (places: [(u8, u8); 12]) {
  centers = places.map(((x, y)) => Point(x, y))
  var pairs = List<(Int, Int, Int)>()
  for a in 0..12 {
    for b in 0..a { pairs.push((distance_squared(centers[a], centers[b]), a, b)) }
  }

  var groups = List.filled_by(12, i => Int(i)), lengths = List<Int>()
  for (length, a, b) in pairs.sorted() {
    (kept, merged) = (groups[a], groups[b])
    if kept == merged { continue }
    groups = groups.map(group => if group == merged { kept } else { group })
    lengths.push(length)
  }

  expect link(centers).map(length_squared).sorted() == lengths
}

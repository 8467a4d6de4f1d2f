// The service tracks between the pivots.
import ./geometry { Point, Segment, distance_squared }

// The shortest network of straight tracks that links all the centers, by Prim's algorithm.
pub fn link(centers: [Point]) -> List<Segment> {
  first = centers.first() else return []

  // Each center that isn't linked yet has an offer, which is its shortest way from one that is.
  var offers = centers[1..].map(center => Segment { from: first, to: center })
  var laid = List<Segment>()
  while not offers.is_empty() {
    track = offers.swap_remove(position_of_shortest(offers))
    for edit offer in offers {
      if distance_squared(track.to, offer.to) < length_squared(offer) { offer.from = track.to }
    }

    laid.push(track)
  }

  laid
}

fn position_of_shortest(offers: [Segment]) -> Int {
  var shortest = 0
  for i, offer in offers {
    if length_squared(offer) < length_squared(offers[shortest]) { shortest = i }
  }

  shortest
}

fn length_squared(track: Segment) -> Int { distance_squared(track.from, track.to) }

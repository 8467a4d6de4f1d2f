// The pieces of road that a stroke lays.
import ./geometry { Segment, distance }
import ./land
import ./mirror
import ./proofs/symmetry { roads_match_exactly }
import ./stroke { Stroke }

// Roads are kept in short pieces, so that most are quickly seen to be far from a field.
const longest_piece = 300

pub fn pieces_along(stroke: Stroke) -> List<Segment> {
  claim if stroke.is_mirrored { roads_match_exactly(result) }

  pieces = stroke.segments()
    .flat_map(segment => cut_into_pieces(segment))
    .filter(piece => keeps(piece, stroke.is_mirrored))

  if stroke.is_mirrored { mirror.with_twins(pieces) } else { pieces }
}

fn cut_into_pieces(segment: Segment) -> List<Segment> {
  count = (distance(segment.from, segment.to) / F64(longest_piece)).ceil().to_int_clamped()
  List.filled_by(count, i => Segment {
    from: segment.point_at(i, count),
    to: segment.point_at(i + 1, count),
  })
}

// A piece that's wholly off the land couldn't be seen, and so is dropped. The land's west edge
// counts as on it and its east edge doesn't, so a piece that has a twin is kept if either is on the
// land.
pub fn keeps(piece: Segment, has_twin: Bool) -> Bool {
  land.is_touched_by(piece) or (has_twin and land.is_touched_by(mirror.segment(piece)))
}

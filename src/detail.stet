// Shares a limited number of corners among many curves.
//
// Each stroke begins as a straight line, and each corner goes to whichever piece of any curve is
// the least straight. So every bend or spike that stands out from the noise is drawn before the
// noise.
import ./plot { Curve, Point }

// A stroke's points `first..=last`, which are drawn as one straight line.
type Piece { curve: Size, stroke: Size, first: Size, last: Size }

// The curves with at most `max_corners` points in all, besides the ends of their strokes.
pub fn limited(take curves: List<Curve>, max_corners: Size) -> List<Curve> {
  if corner_count(curves) <= max_corners { return curves }

  var is_kept = curves.map(curve => curve.strokes.map(stroke => only_ends(stroke.size)))
  var pieces = Heap<(F64, Piece)>()
  for curve, line in curves {
    for stroke, points in line.strokes {
      add_piece(edit pieces, points, Piece { curve, stroke, first: 0, last: points.size - 1 })
    }
  }

  for _ in 0..max_corners {
    (_, piece) = pieces.pop(is_less_straight) else panic("there are more corners than are kept")
    points = curves[piece.curve].strokes[piece.stroke]
    corner = piece.first + furthest_corner(points[piece.first..piece.last + 1])
    is_kept[piece.curve][piece.stroke][corner] = true
    add_piece(edit pieces, points, Piece { ..piece, last: corner })
    add_piece(edit pieces, points, Piece { ..piece, first: corner })
  }

  for curve, edit line in curves {
    for stroke, edit points in line.strokes { points = kept(points, is_kept[curve][stroke]) }
  }

  curves
}

fn corner_count(curves: [Curve]) -> Int {
  curves.sum(curve => curve.strokes.sum(stroke => max(stroke.size - 2, 0)))
}

fn only_ends(size: Size) -> List<Bool> { List.filled_by(size, at => at == 0 or at == size - 1) }

fn kept(points: [Point], is_kept: [Bool]) -> List<Point> {
  var chosen = List<Point>()
  for at, point in points {
    if is_kept[at] { chosen.push(point) }
  }

  chosen
}

// A piece with nothing between its ends can't take a corner, so it's left out.
fn add_piece(edit pieces: Heap<(F64, Piece)>, stroke: [Point], piece: Piece) {
  points = stroke[piece.first..piece.last + 1]
  if points.size > 2 { pieces.push((thickness(points), piece), is_less_straight) }
}

fn is_less_straight(a: (F64, Piece), b: (F64, Piece)) -> Bool { a.0 > b.0 }

// The position of the inner point that's furthest from the line between the ends.
fn furthest_corner(points: [Point]) -> Size {
  last = points.size - 1
  inner = points[1..last].find_max_by(point => point.distance_to(points[0], points[last]))
  1 + (inner else panic("a piece has a point between its ends"))
}

// The height of the band that holds the points, along their trend. A line between the two ends
// wouldn't do for that, since their noise would tilt it, and make plain noise look like a bend.
fn thickness(points: [Point]) -> F64 {
  slope = trend(points)
  var lowest = F64.infinity(), highest = -F64.infinity()
  for point in points {
    offset = point.y - slope * point.x
    (lowest, highest) = (min(lowest, offset), max(highest, offset))
  }

  highest - lowest
}

// The slope that fits best, by least squares.
fn trend(points: [Point]) -> F64 {
  middle = points.sum(point => point.x) / F64(points.size)
  spread = points.sum(point => (point.x - middle) * (point.x - middle))
  if spread == 0.0 { 0.0 } else { points.sum(point => (point.x - middle) * point.y) / spread }
}

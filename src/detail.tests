import random

const width = 300
const noise_pixels = 10.0

type Shape = flat | square | sawtooth

fn Shape.height(self, x: Int) -> F64 {
  match self {
    :flat => 100.0
    :square => if x < 100 { 20.0 } else { 240.0 }
    :sawtooth => if x < 100 { 2.0 * F64(x) } else { F64(width - x) }
  }
}

fn noisy_curves(shape: Shape, seed: u8) -> List<Curve> {
  var noise = random.new(seed)
  List.filled_by(20, _ => {
    points = List.filled_by(width, x => {
      Point { x: F64(x), y: shape.height(x) + noise_pixels * (noise.float() - 0.5) }
    })

    Curve { strokes: [points] }
  })
}

// Twelve for each curve.
const few_corners = 240

test "curves that have few enough corners are left alone" {
  curves = noisy_curves(:square, 1)
  expect limited(curves, 20 * (width - 2)) == curves
}

test "every stroke keeps its ends, and the corners are its own, in order" (
  heights: List<List<(u8, List<u8>)>>,
  max_corners: u8,
) {
  curves = heights.map(strokes => Curve {
    strokes: strokes.map(((first, rest)) => {
      List.filled_by(rest.size + 1, x => Point {
        x: F64(x),
        y: F64(if x == 0 { first } else { rest[x - 1] }),
      })
    }),
  })

  drawn = limited(curves, max_corners)
  expect corner_count(drawn) == min(corner_count(curves), Int(max_corners))
  expect drawn.map(curve => curve.strokes.size) == curves.map(curve => curve.strokes.size)
  for curve, line in drawn {
    for stroke, points in line.strokes {
      all = curves[curve].strokes[stroke]
      expect points.first() == all.first() and points.last() == all.last()
      expect points == all.filter(point => points.has(point))
    }
  }
}

type Column = Int where 0 <= it < width

test "a spike of one point is drawn wherever it stands clear of the noise" (
  shape: Shape,
  seed: u8,
  x: Column,
) {
  var curves = noisy_curves(shape, seed)
  spike = Point { x: F64(x), y: shape.height(x) + each(-2.0, 2.0) * noise_pixels }
  curves[7].strokes[0][x] = spike
  expect limited(curves, few_corners)[7].strokes[0].has(spike)
}

test "a curve that's unlike the rest gets more than its share of corners" (shape: Shape, seed: u8) {
  var curves = noisy_curves(shape, seed)
  for x in 5..width by 15 { curves[7].strokes[0][x].y += 4.0 * noise_pixels }
  drawn = limited(curves, few_corners)[7].strokes[0]
  for x in 5..width by 15 { expect drawn.has(curves[7].strokes[0][x]) }
}

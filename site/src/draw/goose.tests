import ../cast/figure { Figure }

test "a goose can be tapped just where it's painted, border and all" {
  (honk, wings) = (each(F32(0), 1), each(F32(0), 0.2, 1))
  bird = Figure { kind: :goose, foot: Vec2.zero(), fuss: honk, wings }
  for k in 0..6400 {
    point = vec2(F32(k % 80), F32(k / 80)) / 4 - vec2(10, 15)
    var canvas = Paint { blur: 1, line: 0 }
    paint(edit canvas, point, honk, wings)
    expect goose_shape.covers(bird, 1, point) == (canvas.silhouette <= figure.border)
  }
}

const whale = Motif { design: :whale, is_mirrored: false }

expect whale.points()[..2] == [Point { x: 700, y: 2300 }, Point { x: 1050, y: 1350 }]
expect Motif { design: :whale, is_mirrored: true }.points()[0] == Point { x: 5300, y: 2300 }

test "a design has eighteen points, which are well apart" {
  points = Motif { design: each(Design.all), is_mirrored: false }.points()
  expect points.size == 18
  for i, point in points {
    for other in points[..i] { expect other.distance_to(point) >= 400 }
  }
}

test "marks that are all off by the same amount move the whole sketch, and don't bend it" {
  sketch = whale.through(whale.points().map(point => Point { x: point.x + 50, y: point.y - 20 }))
  expect sketch.outline.starts_with("M 750,2280 C 690,1900 810,1560 1100,1330 ")
  expect sketch.strokes.last()?.path == "M 1910,2040 L 1910,2040"
}

test "the line goes through every mark" (
  is_mirrored: Bool,
  design: Design,
  stray: Point,
  which: u8,
) {
  motif = Motif { design, is_mirrored }
  var marks = motif.points()
  marks[which % 18] = stray
  outline = motif.through(marks).outline
  expect marks.all(mark => outline.contains(" {mark.x},{mark.y} "))
}

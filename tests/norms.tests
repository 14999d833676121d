import typicalshape { average }
import ./helpers { marked }

test "a norm has its shape's curve, band, times and landmarks" {
  shape = average([
    marked("a", [0.0, 4.0, 8.0, 4.0, 0.0], [("top", 2)]),
    marked("b", [0.0, 0.0, 6.0, 12.0, 6.0, 0.0], [("up", 2), ("top", 3)]),
  ])

  norm = shape.norm
  expect norm.curve == shape.curve and norm.band == shape.band
  expect norm.times == shape.times and norm.landmarks == shape.landmarks
}

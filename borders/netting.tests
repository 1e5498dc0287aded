import ../tests/helpers { box }

fn netted(contours: [List<Node>]) -> List<List<Node>> {
  var netting = Netting.new()
  for contour in contours { netting.add_path(contour[0], contour[1..], contour[0]) }
  netting.contours()
}

test "a side that two contours share cancels out, and the nodes at its ends are kept" {
  (left, right) = (box(0, 0, 1, 1), box(1, 0, 2, 1))
  expect netted([left, right]) == [left[..2] + right[1..] + left[3..]]
}

test "each trip back cancels just one trip out" {
  square = box(0, 0, 1, 1)
  expect netted([square, square, square.reversed()]) == [square]
  expect netted([square, square]) == [square + square]
  expect netted([square, square.reversed(), square[..1]]) == []
}

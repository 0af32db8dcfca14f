fn neighbors(area: Area, axis: Axis) -> List<Size?> {
  List.filled_by(area.width * area.height, index => area.neighbor(index, axis))
}

test "in an even block, every pixel has both neighbors" {
  area = Area { left: 4, top: 2, width: 4, height: 2 }
  expect neighbors(area, :across) == [1, 0, 3, 2, 5, 4, 7, 6]
  expect neighbors(area, :down) == [4, 5, 6, 7, 0, 1, 2, 3]
}

test "an odd block cuts some quads in two" {
  area = Area { left: 3, top: 0, width: 3, height: 3 }
  expect neighbors(area, :across) == [none, 2, 1, none, 5, 4, none, 8, 7]
  expect neighbors(area, :down) == [3, 4, 5, 0, 1, 2, none, none, none]
}

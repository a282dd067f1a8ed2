fn tile(left: Int, top: Int, width: Int, height: Int) -> Tile {
  Tile { left, top, right: left + width, bottom: top + height }
}

test "a box fills seven eighths of its frame, whichever way is tighter" {
  expect frame_for(tile(800, 700, 700, 100)) == tile(750, 500, 800, 500)
  expect frame_for(tile(1000, 400, 100, 700)) == tile(410, 350, 1280, 800)
}

test "the zoom stops at 4 for a small box, and at the whole picture for a large one" {
  expect frame_for(tile(1000, 700, 100, 101)) == tile(750, 563, 600, 375)
  expect frame_for(each(tile(10, 600, 2200, 100), whole_canvas)) == whole_canvas
}

test "a frame stops at the picture's edges" {
  expect frame_for(tile(20, 0, 100, 100)) == tile(0, 0, 600, 375)
  expect frame_for(tile(1700, 1300, 700, 200)) == tile(1600, 1000, 800, 500)
}

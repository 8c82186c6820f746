import ./drawings { height_of, view_of, width_of, written_on }

test "a page is A4 however much is on it, and shows all of it with a margin" (lines: u8) {
  var page = Page(puzzle.make(0), "Test")
  for at in 0..Int(lines) { page.line(:body, "Line {at}") }

  svg = page.svg()
  expect (width_of(svg), height_of(svg)) == (794, 1123)

  (view_width, view_height) = view_of(svg)
  expect written_on(svg)
    .all(piece => piece.x <= view_width - margin and piece.y <= view_height - margin)

  // It shrinks no more than it has to.
  expect view_height == max(1123, page.y + margin)
  expect (view_width * 1123 - view_height * 794).abs() < 1123
}

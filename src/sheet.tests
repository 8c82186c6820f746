import ./drawings { after_marker, height_of, written_on }

test "the sheet shows both sides of each example, and one side of each test" (seed: u64) {
  made = puzzle.make(seed)
  svg = draw(made)
  expect height_of(svg) == 1123
  for at, example in made.examples {
    expect after_marker(svg, "{at + 1}")[..2]
      == [example.words.join(" "), example.sentence.english()]
  }

  pieces = written_on(svg).map(piece => piece.words)
  for at, letter in ["A", "D", "B", "E", "C", "F"] {
    foreign = made.tests[at].words.join(" ")
    english = made.tests[at].sentence.english()
    expect after_marker(svg, letter)[0] == if at % 2 == 0 { foreign } else { english }
    expect not pieces.has(if at % 2 == 0 { english } else { foreign })
  }
}

test "a withheld test isn't on the sheet, and nor is a heading with no tests" {
  made = puzzle.make(1, 5)
  pieces = written_on(draw(made)).map(piece => piece.words)
  expect made.tests.size == 1
  expect pieces.filter(piece => piece.starts_with("Translate")) == ["Translate into English"]
  for each in made.withheld {
    expect not pieces.has(each.test.words.join(" "))
      and not pieces.has(each.test.sentence.english())
  }
}

import ./drawings { Written, written_on }
import ./grammar { Rules }
import ./samples { sample_grammar }
import ./sentence { Phrase }

data Row { words: List<Text>, labels: List<Text>, english: Text }

// Reads a row as a person would: tiles join into words, and a label in capitals marks an ending.
fn read_row(svg: Str, marker: Str) -> Row {
  pieces = written_on(svg)
  top = (pieces.first_where(piece => piece.words == marker) else panic("there's no such row")).y
  row = pieces.filter(piece => top <= piece.y < top + row_height and piece.words != marker)
  labels = row.filter(piece => piece.font_size == 10)
  var words = List<Text>()
  for tile in row.filter(piece => piece.font_size == 15).sorted_by(piece => piece.x) {
    label = labels.first_where(each => each.x == tile.x) else panic("a tile has no label")
    if label.words == label.words.lower_ascii() { words.push("") }
    words[words.size - 1].add(tile.words)
  }

  english = row.filter(piece => piece.x == english_left).map(piece => piece.words).join(" ")
  Row { words, labels: labels.map(label => label.words), english }
}

test "the key's labeled parts join up into the sheet's sentences" (seed: u64) {
  made = puzzle.make(seed)
  svg = draw(made)
  var rows = made.questions().map(question => (question.letter, question.answer))
  for at, example in made.examples { rows.push(("{at + 1}", example)) }
  for (marker, pair) in rows {
    row = read_row(svg, marker)
    expect row.words == pair.words and row.english == pair.sentence.english()
  }

  expect written_on(svg).all(piece => piece.y < drawings.height_of(svg) - 40)
}

test "the longest sentence is labeled in order, and stops short of its English" {
  var truth = sample_grammar(Rules { ..samples.plain_rules, adjective_agreement: :number_and_case })
  for part in [Part.noun(:child), :noun(:sailor), :verb(:follow), :adjective(:hungry)] {
    truth.lexicon[part] = "lomir"
  }

  for ending in [Part.ending(:plural), :ending(:case), :ending(:tense(:future))] {
    truth.lexicon[ending] = "kan"
  }

  var key = Page(puzzle.make(1), "Test")
  draw_sentence(edit key, truth, "A", Sentence {
    subject: Phrase { noun: :sailor, is_plural: true },
    verb: :follow,
    tense: :future,
    object: Phrase { noun: :child, is_plural: true, adjective: :hungry },
  })

  row = read_row(key.svg(), "A")
  expect row.labels.join(" ") == "sailor PL hungry PL ACC child PL ACC follow FUT"
  expect row.english == "The sailors will follow the hungry children."
  expect written_on(key.svg()).all(piece => piece.font_size != 15 or piece.x + 20 < english_left)
}

test "the key says why each withheld test was withheld" {
  made = puzzle.make(1, 5)
  expect made.withheld.size == 5
  reasons = drawings.after_marker(draw(made), "Withheld from the sheet")
  for at, each in made.withheld {
    expect reasons[2 * at].ends_with(each.test.sentence.english())
    expect reasons[2 * at + 1] == summary.describe_doubt(made.language.grammar, each.doubt)
  }
}

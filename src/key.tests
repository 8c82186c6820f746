import ./drafting { make_puzzle }
import ./drawings { Written, painted_on, under_heading, written_on }
import ./grammar { Case, Ending, Rules }
import ./levels { Level }
import ./samples { Limit, ask_in_english, sample_grammar, shortened_puzzle, with_sample_question }
import ./sentence { Phrase }
import ./solver
import ./student { Student }

data Row {
  words: List<Text>,
  tiles: List<Text>,
  colors: List<Text>,
  labels: List<Text>,
  english: Text,
}

// Reads a row as a person would: tiles that touch join into a word, and each has a label under it.
fn read_pieces(svg: Str, row: [Written]) -> Row {
  boxes = painted_on(svg)
  tiles = row.filter(piece => piece.lettering == :invented).sorted_by(piece => piece.x)
  labels = row.filter(piece => piece.lettering == :label).sorted_by(piece => piece.x)
  var words = List<Text>(), colors = List<Text>(), last_end = 0
  for tile in tiles {
    label = labels.first_where(each => each.x == tile.x) else panic("a tile has no label")
    box = boxes.last_where(each => {
      each.x < tile.x < each.x + each.width and each.y < tile.y < each.y + each.height
    }) else panic("a tile has no box")

    // A word begins with its stem, whose label is in small letters.
    starts_word = box.x > last_end
    expect box.x >= last_end and starts_word == (label.words == label.words.lower_ascii())
    if starts_word { words.push("") }
    words[words.size - 1].add(tile.words)
    colors.push(box.color)
    last_end = box.x + box.width
  }

  expect last_end < english_left
  english = row.filter(piece => piece.x == english_left).map(piece => piece.words).join(" ")
  Row {
    words,
    tiles: tiles.map(tile => tile.words),
    colors,
    labels: labels.map(label => label.words),
    english,
  }
}

fn read_row(svg: Str, marker: Str) -> Row {
  pieces = written_on(svg)
  top = (pieces.first_where(piece => piece.words == marker) else panic("there's no such row")).y
  row = pieces.filter(piece => top <= piece.y < top + row_height and piece.words != marker)
  read_pieces(svg, row)
}

// Returns each withheld test's row, from the top down, and the reason that's under it. A letter or
// a number is the same size as a reason, so one that's there shows as a reason too many.
fn read_withheld(svg: Str) -> List<(Row, Text)> {
  if not svg.contains("Withheld") { return [] }

  var found = List<(Row, Text)>(), row = List<Written>(), last_reason_y = 0
  for piece in under_heading(svg, "Withheld from the sheet").sorted_by(piece => piece.y) {
    // Nothing runs into the reason that's above it.
    expect piece.y - piece.lettering.size > last_reason_y + 3
    if piece.lettering != :note or piece.x == english_left {
      row.push(piece)
      continue
    }

    expect row.all(above => piece.y - piece.lettering.size >= above.y + 2)
    found.push((read_pieces(svg, row), piece.words))
    row.clear()
    last_reason_y = piece.y
  }

  expect row.is_empty()
  found
}

// Returns the lines of the dictionary, as a headword and the meaning that's printed beside it.
fn read_dictionary(svg: Str) -> List<(Text, Text)> {
  pieces = under_heading(svg, "How it works")
  pieces.filter(piece => piece.lettering == :invented).map(headword => {
    beside = pieces.filter(piece => piece.y == headword.y and piece.x > headword.x)
    meaning = beside.min_by(piece => piece.x) else panic("a headword has no meaning")
    (headword.words, meaning.words)
  })
}

// Returns a part's label and its meaning in the dictionary, without the help of summary.stet.
fn names_of(case: Case, part: Part) -> (Text, Text) {
  match part {
    :noun(noun) => (noun.name, noun.name)
    :verb(verb) => (verb.name, verb.name)
    :adjective(adjective) => (adjective.name, adjective.name)
    :ending(:plural) => ("PL", "plural (PL)")
    :ending(:agreement) => ("AGR", "agreement (AGR)")
    :ending(:tense(:past)) => ("PST", "past (PST)")
    :ending(:tense(:present)) => ("PRS", "present (PRS)")
    :ending(:tense(:future)) => ("FUT", "future (FUT)")
    :ending(:case) => {
      short = case.name[..3].upper_ascii()
      (short, "{case.name} ({short})")
    }
  }
}

// Writes out the rules of each grammar that fits, with a "q", which no language has, for each
// ending that the examples don't show. The key's line has a star unless they all have it.
fn expected_rules(made: Puzzle) -> List<Text> {
  lines = samples.rules_in_words(made.language.grammar)
  if made.level is none { return lines }

  endings: List<Ending> = [
    :plural,
    :case,
    :tense(:past),
    :tense(:present),
    :tense(:future),
    :agreement,
  ]
  var rivals = solver.fitting_grammars(made.examples)
  for edit rival in rivals {
    rival.lexicon[:adjective(:big)] = "q"
    for ending in endings { _ = rival.lexicon.get_or_insert(:ending(ending), "q") }
  }

  keys = rivals.map(rival => samples.rules_in_words(rival))
  lines.map(line => if keys.all(other => other.has(line)) { line } else { "{line} *" })
}

fn expect_true_key(made: Puzzle) {
  svg = draw(made)
  truth = made.language.grammar
  dictionary = read_dictionary(svg)
  expect dictionary == truth.lexicon.map((part, letters) => {
    (if part is :ending(_) { "-{letters}" } else { letters }, names_of(truth.rules.case, part).1)
  })

  rules = under_heading(svg, "How it works").filter(piece => piece.lettering == :body)
  reader = Student {
    rules: rules.map(piece => copy piece.words.trim_suffix(" *")),
    stems: Map.of(dictionary, ((headword, meaning)) => (meaning, headword)),
  }

  expect rules.map(piece => piece.words) == expected_rules(made)

  after_rules = under_heading(svg, "How it works")[rules.size].words
  expect (after_rules == "* The examples don’t settle all of this.")
    == rules.any(piece => piece.words.ends_with("*"))

  var rows = questions_of(made).map(question => (read_row(svg, question.letter), question.answer))
  for at, example in made.examples { rows.push((read_row(svg, "{at + 1}"), example)) }

  withheld = read_withheld(svg)
  expect withheld.map(((_, reason)) => reason)
    == made.withheld().map(each => summary.describe_doubt(truth, each.doubt))
  for at, each in made.withheld() { rows.push((withheld[at].0, each.test)) }

  for (row, pair) in rows {
    parts = truth.rules.shapes(pair.sentence).flat_map(shape => shape)
    expect row == Row {
      words: pair.words,
      tiles: parts.map(part => truth.lexicon[part]),
      colors: parts.map(part => copy color_of(part)),
      labels: parts.map(part => names_of(truth.rules.case, part).0),
      english: pair.sentence.english(),
    }

    // The rules and the dictionary that are on the page are enough to get the same words.
    expect reader.translate(pair.sentence) == pair.words
  }

  expect written_on(svg).all(piece => piece.y < drawings.view_of(svg).1 - 40)
}

// The answers, the rules and the dictionary.

test "the key's labeled parts, its rules and its dictionary all give the sheet's sentences" (
  seed: u64,
) {
  expect_true_key(make_puzzle(seed))
}

test "the key names the case ending rightly in each kind of language" {
  (seed, case) = each((u64(1), Case.accusative), (0, :ergative), (5, :nominative))
  made = make_puzzle(seed)
  expect made.language.grammar.rules.case == case
  expect_true_key(made)
}

test "a graded key is true, and stars just the rules that a rival would put differently" (
  seed: u64,
  level: Level,
  limit: Limit?,
) {
  set_time_limit(120s)
  expect_true_key(shortened_puzzle(seed, limit, level))
}

test "an easy key doesn't mention adjectives" {
  made = make_puzzle(12, each(none, some(6)), :easy)
  expect not draw(made).lower_ascii().contains("adjective")
  expect_true_key(made)
}

test "the key answers my own question in labeled parts" {
  (level, limit, letter, english, words) = each<(Level?, Size?, Text, Text, Text)>(
    (none, none, "G", "The sailors will scare the tiny cat.", "disbora fegili redes tike"),
    (:easy, none, "G", "The ghosts will find the tiger.", "yagego tikuho kegasu"),
    (:hard, none, "G", "The children will tickle the clever frog.", "pesugel nobol wuz geyukiw"),
    (none, 6, "E", "The cat scares the sailors.", "tikebo fegi disra"),
  )

  made = ask_in_english(make_puzzle(12, limit, level), english)
  row = read_row(draw(made), letter)
  expect row.english == english and row.words.join(" ") == words
  expect_true_key(made)
}

test "a key is true with any question of my own, posed or withheld" (
  seed: u64,
  limit: Limit?,
  level: Level?,
  choice: u16,
) {
  set_time_limit(120s)
  expect_true_key(with_sample_question(shortened_puzzle(seed, limit, level), choice))
}

// Withheld tests.

test "a shorter puzzle's key splits every sentence, withheld or not" (seed: u64, limit: Limit) {
  set_time_limit(120s)
  expect_true_key(shortened_puzzle(seed, limit))
}

test "a withheld test is split into labeled parts" {
  pieces = under_heading(draw(make_puzzle(12, 6)), "Withheld from the sheet")
  tiles = pieces.filter(piece => piece.lettering == :invented).map(piece => piece.words)
  labels = pieces.filter(piece => piece.lettering == :label).map(piece => piece.words)
  expect tiles.join(" ").contains("redes ra gonem bo ra fegi po tike")
  expect labels.join(" ").contains("tiny PL tiger NOM PL scare PST cat")
}

test "the key says why each withheld test was withheld" {
  made = make_puzzle(1, 5)
  expect made.withheld().size == 5
  expect_true_key(made)
}

// Few seeds have these reasons, so generated ones seldom reach them.
test "a graded key says which clue a withheld test lacks" {
  set_time_limit(120s)
  (seed, level, reason) = each(
    (u64(39), Level.easy, "No minimal pair shows -le."),
    (225, :medium, "No example has an adjective on a noun with -yu."),
  )

  made = make_puzzle(seed, 6, level)
  expect read_withheld(draw(made)).any(((_, given)) => given == reason)
  expect_true_key(made)
}

test "the key says why my own question is withheld, even from a full puzzle" {
  set_time_limit(120s)
  (seed, limit, level, english, reason) = each<(u64, Size?, Level, Text, Text)>(
    (
      2,
      none,
      :medium,
      "The poet carried the happy sailors.",
      "Another grammar that fits the examples says “dasiya vosvotu hembetu pupasela”.",
    ),
    (56, 5, :easy, "The dogs greet the frog.", "No minimal pair shows -ar."),
  )

  made = ask_in_english(make_puzzle(seed, limit, level), english)
  expect read_withheld(draw(made)).any(((row, given)) => row.english == english and given == reason)
  expect_true_key(made)
}

test "the key to a shorter puzzle can be told from the key to the full one" {
  (full, shorter) = (draw(make_puzzle(12)), draw(make_puzzle(12, 6)))
  expect read_row(full, "C") != read_row(shorter, "C")
  expect drawings.top_of(full) != drawings.top_of(shorter)
}

// Fitting on the page.

test "the longest sentence is labeled in order, and stops short of its English" {
  var truth = sample_grammar(Rules { ..samples.plain_rules, adjective_agreement: :number_and_case })
  for part in [Part.noun(:child), :noun(:sailor), :verb(:follow), :adjective(:hungry)] {
    truth.lexicon[part] = "lomir"
  }

  for ending in [Part.ending(:plural), :ending(:case), :ending(:tense(:future))] {
    truth.lexicon[ending] = "kan"
  }

  var key = Page(make_puzzle(1), "Test")
  draw_sentence(edit key, truth, "A", Sentence {
    subject: Phrase { noun: :sailor, is_plural: true },
    verb: :follow,
    tense: :future,
    object: Phrase { noun: :child, is_plural: true, adjective: :hungry },
  })

  row = read_row(key.svg(), "A")
  expect row.labels.join(" ") == "sailor PL hungry PL ACC child PL ACC follow FUT"
  expect row.english == "The sailors will follow the hungry children."
  expect written_on(key.svg())
    .all(piece => piece.lettering != :invented or piece.x + 20 < english_left)
}

test "the longest sentence with both agreements is labeled in order, and stops short of its English" {
  var truth = sample_grammar(Rules {
    ..samples.plain_rules,
    adjective_agreement: :number_and_case,
    verb_agreement: :either_after_tense,
  })

  for part in truth.lexicon.keys() {
    truth.lexicon[part] = if part is :ending(_) { "kan" } else { "lomir" }
  }

  var key = Page(make_puzzle(1), "Test")
  object = Phrase { ..samples.dogs, adjective: :big }
  draw_sentence(edit key, truth, "A", Sentence {
    subject: samples.cats,
    verb: :see,
    tense: :future,
    object,
  })

  expect read_row(key.svg(), "A").labels.join(" ") == "cat PL big PL ACC dog PL ACC see FUT AGR"
}

test "a key with eleven examples is still one A4 page" {
  made = make_puzzle(4372)
  expect made.examples.size == 11
  expect drawings.height_of(draw(made)) == 1123
  expect_true_key(made)
}

import ./grammar { Part, Rules }
import ./pruning
import ./referee
import ./samples { Limit, ask_in_english, cat, cats, dog, dogs, sample_grammar, shortened_puzzle }
import ./sentence { Phrase, Vocabulary }
import ./summary

fn parts_in(rules: Rules, pair: Pair) -> List<Part> {
  rules.shapes(pair.sentence).flat_map(shape => shape)
}

// Checks the rules in NOTES.md that are about a puzzle's sentences.
fn expect_sound(puzzle: Puzzle) {
  truth = puzzle.language.grammar
  shown = puzzle.examples.flat_map(example => parts_in(truth.rules, example))
  for pair in puzzle.examples + puzzle.tests { expect truth.translate(pair.sentence) == pair.words }
  for test in puzzle.tests {
    expect parts_in(truth.rules, test).all(part => shown.has(part))
    expect puzzle.examples.all(example => example.sentence != test.sentence)
    expect referee.objection(puzzle, test.sentence) is none
  }

  expect pruning.isolated_count(puzzle.examples) == 0
  for at in 0..puzzle.examples.size {
    fewer = puzzle.examples[..at] + puzzle.examples[at + 1..]
    expect pruning.isolated_count(fewer) > 0
      or not pose(puzzle.seed, puzzle.language, fewer, puzzle.tests, puzzle.level).withheld
        .is_empty()
  }
}

test "a puzzle poses all six tests, and needs each of its examples" (seed: u64) {
  puzzle = make(seed)
  expect puzzle.tests.size == 6 and puzzle.withheld.is_empty()
  expect_sound(puzzle)
}

test "so does each of a seed's graded puzzles" (seed: u64) {
  puzzle = make(seed, level: each(Level.all))
  expect puzzle.tests.size == 6 and puzzle.withheld.is_empty()
  expect_sound(puzzle)
}

test "a shortened level keeps its language and tests, and withholds each for the first reason" (
  seed: u64,
  limit: Limit,
  level: Level,
) {
  set_time_limit(120s)
  (full, puzzle) = (make(seed, level: level), shortened_puzzle(seed, limit, level))
  expect puzzle.language == full.language
  expect Set.of(puzzle.tests + puzzle.withheld.map(each => each.test)) == Set.of(full.tests)
  expect_sound(puzzle)

  evidence = Evidence(puzzle.examples)
  for each in puzzle.withheld {
    ungraded = evidence.doubt(puzzle.language.grammar.rules, each.test)
    graded = referee.objection(puzzle, each.test.sentence).map(clue => Doubt.missing(clue))
    expect each.doubt == (ungraded else graded)
  }
}

// This tries every meaning, and so doesn't rest on how the claims define a reading.
test "no grammar that fits has a second meaning for a test's words" (seed: u64, level: Level?) {
  puzzle = make(seed, level: level)
  meanings = puzzle.language.vocabulary.sentences()
  rivals = solver.fitting_grammars(puzzle.examples)
  expect not rivals.is_empty()
  for rival in rivals {
    translations = meanings.map(meaning => (meaning, rival.translate(meaning)))
    for test in puzzle.tests {
      expect translations.filter(each => each.1 == test.words).map(each => each.0)
        == [test.sentence]
    }
  }
}

test "with fewer examples, the tests that they don't settle are withheld" {
  (seed, fewer) = each((u64(1), 1), (2, 1), (2, 2), (3, 1), (3, 2))
  limit = make(seed).examples.size - fewer
  puzzle = make(seed, limit)
  expect puzzle.examples.size <= limit
  expect puzzle.tests.size + puzzle.withheld.size == 6

  // Choosing again can, by luck, settle every test with one example fewer.
  if fewer > 1 { expect puzzle.tests.size < 6 }
  expect puzzle.tests[0] == make(seed).tests[0]  // The shortest is the last to be given up.
  expect_sound(puzzle)
}

test "a limit that the puzzle already meets changes nothing" {
  full = make(5)
  expect make(5, full.examples.size) == full
}

// test/speed.py checks that they no longer do.
test "seeds whose wrong guesses once multiplied for seconds" { expect_sound(make(each(114, 579))) }

test "with too few examples for any test, the failure says how many would do" {
  set_time_limit(120s)
  expect make(1, each(0, 1, 4)) fails NoFairTest { fewest_examples: 5 }
  expect make(1, 5) succeeds
}

test "a test is withheld if two grammars that fit would order its endings differently" {
  vocabulary = Vocabulary { nouns: [:cat, :dog], verbs: [:see, :sing], adjectives: [] }
  tongue = Language { name: "Sample", vocabulary, grammar: sample_grammar() }
  sentences: List<Sentence> = [
    Sentence { subject: cat, verb: :sing },
    Sentence { subject: dogs, verb: :sing },
    Sentence { subject: cats, verb: :see, object: dog },
    Sentence { subject: dog, verb: :see, object: cat },
    Sentence { subject: cats, verb: :sing },
    Sentence { subject: dog, verb: :see, object: cats },
  ]

  pairs = sentences.map(sentence => Pair { sentence, words: tongue.say(sentence) })
  puzzle = pose(0, tongue, pairs[..4], pairs[4..], none)
  expect puzzle.tests == [pairs[4]]
  expect puzzle.withheld.map(each => each.test) == [pairs[5]]
  expect puzzle.withheld[0].doubt is :disputed(_)
}

test "allowing one more example doesn't cost a test" {
  expect make(143, 7).tests.size >= make(143, 6).tests.size
}

test "seed 1's test E would be withheld from a graded sheet, since it takes a guess" {
  made = make(1)
  graded = pose(1, made.language, made.examples, [made.questions()[4].answer], :medium)
  expect graded.withheld.map(each => summary.describe_doubt(made.language.grammar, each.doubt))
    == ["No example has an adjective on a noun with -kom."]
}

test "my own question comes last, or is withheld or refused, and the rest stays as it is" (
  seed: u64,
  limit: Limit?,
  level: Level?,
  choice: u16,
) {
  set_time_limit(120s)
  plain = shortened_puzzle(seed, limit, level)
  asked = samples.sample_sentence(plain, choice)
  answer = Pair { sentence: asked, words: plain.language.say(asked) }
  if plain.examples.has(answer) or plain.tests.has(answer) {
    expect plain.ask(asked) fails _
    return
  }

  made = plain.ask(asked)
  expect made.examples == plain.examples
  expect_sound(made)
  if Evidence(plain.examples).doubt(plain.language.grammar.rules, answer, level) is some(doubt) {
    expect made.questions() == plain.questions()
    expect made.withheld.count(each => each == Withheld { test: answer, doubt }) == 1
  } else {
    letter = "ABCDEFG"[plain.tests.size..][..1]
    expect made.questions()
      == plain.questions() + [Question { letter, direction: :from_english, answer }]
    expect made.withheld == plain.withheld
  }
}

test "my own question is withheld if the examples don't settle it" {
  plain = make(12, 6)
  made = ask_in_english(plain, "The cat scared the sailors.")
  expect made.own_test() is none and made.questions() == plain.questions()
  expect made.withheld.map(each => each.test.sentence.english())[2..]
    == ["The cat scared the sailors."]
  expect made.withheld[2].doubt == :too_little_shown(:ending(:tense(:past)))
}

test "asking for a test that's withheld changes nothing" {
  plain = make(12, 6)
  expect plain.ask(plain.withheld[each(0, 1)].test.sentence) == plain
}

test "my own question is refused if the sheet already has it, in either language" {
  plain = make(12)
  expect ask_in_english(plain, "The frog sleeps.") fails :as_example(1)
  expect ask_in_english(plain, "The tiger scares the clever frogs.") fails :as_example(8)
  expect ask_in_english(plain, "The tiny tigers scared the cat.") fails :as_question(
    "C",
    :into_english,
  )
  expect ask_in_english(plain, "The tigers will sleep.") fails :as_question("D", :from_english)
}

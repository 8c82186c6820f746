import ./fairness { Doubt, Evidence }
import ./referee
import ./samples { Limit, shortened_puzzle }
import ./solver
import ./soundness { expect_sound }

// Full puzzles.

test "an ungraded puzzle poses all six tests, and needs each of its examples" (seed: u64) {
  made = make_puzzle(seed)
  expect made.tests().size == 6 and made.withheld().is_empty()
  expect_sound(made)
}

test "a graded puzzle poses all six tests, and needs each of its examples" (seed: u64) {
  made = make_puzzle(seed, level: each(Level.all))
  expect made.tests().size == 6 and made.withheld().is_empty()
  expect_sound(made)
}

// test/speed.py checks that seed 579 is quick too.
test "a seed that invites many wrong guesses at its words' parts still makes a sound puzzle" {
  expect_sound(make_puzzle(each(114, 579)))
}

// This tries every meaning, and so doesn't rest on how the claims define a reading.
test "no grammar that fits has a second meaning for a test's words" (seed: u64, level: Level?) {
  made = make_puzzle(seed, level: level)
  meanings = made.language.vocabulary.sentences()
  rivals = solver.fitting_grammars(made.examples)
  expect not rivals.is_empty()
  for rival in rivals {
    translations = meanings.map(meaning => (meaning, rival.translate(meaning)))
    for test in made.tests() {
      expect translations.filter(each => each.1 == test.words).map(each => each.0)
        == [test.sentence]
    }
  }
}

// Limits on the examples.

test "a limit that the puzzle already meets changes nothing" {
  full = make_puzzle(5)
  expect make_puzzle(5, full.examples.size) == full
}

test "with fewer examples, the tests that they don't settle are withheld" {
  (seed, fewer) = each((u64(1), 1), (2, 1), (2, 2), (3, 1), (3, 2))
  limit = make_puzzle(seed).examples.size - fewer
  made = make_puzzle(seed, limit)
  expect made.examples.size <= limit
  expect made.tests().size + made.withheld().size == 6

  // Choosing again can, by luck, settle every test with one example fewer.
  if fewer > 1 { expect made.tests().size < 6 }

  // The shortest is the last to be given up.
  expect made.tests()[0] == make_puzzle(seed).tests()[0]
  expect_sound(made)
}

test "a shortened level keeps its language and tests, and withholds each for the first reason" (
  seed: u64,
  limit: Limit,
  level: Level,
) {
  set_time_limit(120s)
  (full, made) = (make_puzzle(seed, level: level), shortened_puzzle(seed, limit, level))
  expect made.language == full.language
  expect Set.of(made.tests() + made.withheld().map(each => each.test)) == Set.of(full.tests())
  expect_sound(made)

  evidence = Evidence(made.examples)
  for each in made.withheld() {
    ungraded = evidence.doubt(made.language.grammar.rules, each.test)
    graded = referee.objection(made, each.test.sentence).map(clue => Doubt.missing(clue))
    expect each.doubt == (ungraded else graded)
  }
}

test "allowing one more example doesn't cost a test" {
  expect make_puzzle(143, 7).tests().size >= make_puzzle(143, 6).tests().size
}

test "with too few examples for any test, the failure says how many would do" {
  set_time_limit(120s)
  expect make_puzzle(1, each(0, 1, 4)) fails NoFairTest { fewest_examples: 5 }
  expect make_puzzle(1, 5) succeeds
}

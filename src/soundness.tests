// Checks a whole puzzle, for the tests of several modules.
import ./grammar { Part, Rules }
import ./pruning
import ./puzzle { Puzzle }
import ./referee
import ./solver { Pair }

fn parts_in(rules: Rules, pair: Pair) -> List<Part> {
  rules.shapes(pair.sentence).flat_map(shape => shape)
}

// Checks the rules in NOTES.md that are about a puzzle's sentences.
pub fn expect_sound(made: Puzzle) {
  truth = made.language.grammar
  shown = made.examples.flat_map(example => parts_in(truth.rules, example))
  for pair in made.examples + made.tests() { expect truth.translate(pair.sentence) == pair.words }
  for test in made.tests() {
    expect parts_in(truth.rules, test).all(part => shown.has(part))
    expect made.examples.all(example => example.sentence != test.sentence)
    expect referee.objection(made, test.sentence) is none
  }

  expect pruning.isolated_count(made.examples) == 0
  for at in 0..made.examples.size {
    fewer = made.examples[..at] + made.examples[at + 1..]
    expect pruning.isolated_count(fewer) > 0
      or not puzzle.pose(made.seed, made.language, fewer, made.tests(), made.level)
        .withheld()
        .is_empty()
  }
}

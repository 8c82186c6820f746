// Drops the examples that a puzzle can do without.
import ./contrast
import ./fairness { Evidence }
import ./grammar { Rules }
import ./levels { Level }
import ./puzzle { Puzzle }
import ./solver { Pair }

// The example has one of these to be compared with.
spec fn has_contrast(examples: [Pair], example: Pair) -> Bool {
  any other in examples {
    other.sentence != example.sentence
      and contrast.changes(example.sentence, other.sentence) <= contrast.easy_changes
  }
}

// Without the example at `at`, some test would be unfair, or another example would lose its only
// close contrast.
spec fn is_needed(rules: Rules, examples: [Pair], tests: [Pair], level: Level?, at: Int) -> Bool {
  require 0 <= at < examples.size

  fewer = examples.without(at)
  (any test in tests { not fairness.is_fair(rules, fewer, test, level) }) or any example in fewer {
    has_contrast(examples, example) and not has_contrast(fewer, example)
  }
}

// The seed's tests alone need every example, with or without a question of the user's own.
pub spec fn has_no_padding(puzzle: Puzzle) -> Bool {
  every at in 0..puzzle.examples.size {
    is_needed(puzzle.language.grammar.rules, puzzle.examples, puzzle.seed_tests, puzzle.level, at)
  }
}

fn is_enough(rules: Rules, examples: [Pair], tests: [Pair], level: Level?) -> Bool {
  claim result == every test in tests { fairness.is_fair(rules, examples, test, level) }

  // The search is slowest when the examples show too little, which is quick to see.
  if tests.any(test => fairness.unshown_part(rules, examples, test) is not none) { return false }

  evidence = Evidence(examples)
  tests.all(test => evidence.doubt(rules, test, level) is none)
}

pub fn isolated_count(examples: [Pair]) -> Int {
  claim result == examples.count(example => not has_contrast(examples, example))

  contrast.isolated_count(examples.map(example => example.sentence))
}

// An example that logic could do without is still kept if it's the only contrast for another. The
// early examples are the plainest, so this tries the latest first.
fn find_spare(rules: Rules, examples: [Pair], tests: [Pair], level: Level?) -> Int? {
  claim if result is none {
    every at in 0..examples.size { is_needed(rules, examples, tests, level, at) }
  }

  claim if result is some(at) {
    0 <= at < examples.size
      and every test in tests { fairness.is_fair(rules, examples.without(at), test, level) }
  }

  for at in reverse 0..examples.size {
    fewer = examples[..at] + examples[at + 1..]
    if isolated_count(fewer) <= isolated_count(examples) and is_enough(rules, fewer, tests, level) {
      return at
    }
  }

  none
}

// A later contrast can do an earlier one's work, so this drops those that no fair test needs.
pub fn just_enough(rules: Rules, chosen: Evidence, tests: [Pair], level: Level?) -> List<Pair> {
  claim every example in result { chosen.examples.has(example) }
  claim every at in 0..result.size {
    is_needed(
      rules,
      result,
      tests.filter(test => fairness.is_fair(rules, result, test, level)),
      level,
      at,
    )
  }

  fair = tests.filter(test => chosen.doubt(rules, test, level) is none)
  var examples = copy chosen.examples
  while find_spare(rules, examples, fair, level) is some(at) {
    invariant every test in fair { fairness.is_fair(rules, examples, test, level) }

    examples.remove(at)
  }

  examples
}

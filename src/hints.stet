// Finds the hints that an easy sheet gives.
import ./clues { Clue }
import ./grammar { Ending }
import ./puzzle { Puzzle }
import ./solver

// Returns the positions of the two examples to compare for this ending, or none if no test uses it.
pub fn find(made: Puzzle, ending: Ending) -> (Int, Int)? {
  require made.level == :easy
  claim (result is not none)
    == solver.is_shown(made.language.grammar.rules, made.tests(), :ending(ending))
  claim if result is some((first, second)) {
    0 <= first < second < made.examples.size
      and clues.is_minimal_pair(
        made.examples[first].sentence,
        made.examples[second].sentence,
        ending,
      )
  }

  rules = made.language.grammar.rules
  is_used =
    made.tests().any(test => rules.shapes(test.sentence).any(word => word.has(:ending(ending))))
  prove every test in made.tests() {
    if Clue.minimal_pair(ending).is_needed(made.level, rules, test.sentence) {
      Clue.minimal_pair(ending).is_in(rules, made.examples)
    }
  }

  if is_used { clues.find_minimal_pair(made.examples, ending) } else { none }
}

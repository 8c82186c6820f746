// Adds the user's own question to a puzzle, unless its sheet already has that sentence.
import ./pruning
import ./puzzle { Puzzle }
import ./questions { Direction, questions_of }
import ./sentence { Sentence, is_well_formed }

// The sheet already has the sentence.
pub type AlreadyShown = as_example(number: Int) | as_question(letter: Text, direction: Direction)

pub AlreadyShown is Shown {
  fn text(self) -> LogLine {
    match self {
      :as_example(number) => "example {number} would give the answer away"
      :as_question(letter, :into_english) => "question {letter} would give the answer away"
      :as_question(letter, :from_english) => "question {letter} already asks this"
    }
  }
}

// Returns the puzzle with the user's sentence as its last question, or withheld if it isn't fair.
// The sentence has to keep to the language's vocabulary.
pub fn ask(made: Puzzle, asked: Sentence) -> Puzzle uses nothing {
  require made.own_question is none
  proved require is_well_formed(asked)

  // It's refused just if the sheet already has it, in either language.
  claim fails == (made.examples + made.tests()).any(pair => pair.sentence == asked)

  claim if succeeds {
    result.seed == made.seed
      and result.level == made.level
      and result.is_shortened == made.is_shortened
      and identical(result.language, made.language)
      and result.examples == made.examples
      and made.withheld().is_prefix_of(result.withheld())
  }

  // Just what was asked is added, to the tests or else to those that are withheld.
  claim if succeeds {
    match result.own_question {
      some(:posed(own)) => own.sentence == asked and result.tests() == made.tests() + [own]
      some(:withheld(own)) =>
        own.test.sentence == asked and result.tests() == made.tests() and result.withheld().has(own)
      none => false
    }
  }

  claim if succeeds and pruning.has_no_padding(made) { pruning.has_no_padding(result) }

  if made.examples.find_where(example => example.sentence == asked) is some(at) {
    fail AlreadyShown.as_example(at + 1)
  }

  for question in questions_of(made) {
    if question.answer.sentence == asked {
      fail AlreadyShown.as_question(question.letter, question.direction)
    }
  }

  made.with_own_question(asked)
}

// Deals a puzzle's tests out as questions, each with a letter and a direction.
import ./puzzle { Puzzle }
import ./solver { Pair }

pub type Direction = into_english | from_english

pub data Question { letter: Text, direction: Direction, answer: Pair }

fn letter_at(position: Size) -> Text { "{Char(u8('A' + position))}" }

// The tests are dealt out in turn, so that each direction gets both short and long ones.
fn deal(tests: [Pair]) -> List<Question> {
  // Each test is asked, and nothing else is.
  claim every question in result { tests.has(question.answer) }
  claim every test in tests {
    any question in result { question.answer == test }
  }

  // None is asked twice, since asking it both ways would give its answer away.
  claim result.size == tests.size
  claim if tests.all_distinct(test => test.sentence) {
    result.all_distinct(question => question.answer.sentence)
  }

  var questions = List<Question>()
  for direction in [Direction.into_english, :from_english] {
    spec before = questions
    for at in Int(direction)..tests.size by 2 {
      invariant before.is_prefix_of(questions)

      // Each direction takes every second test.
      invariant questions.size == before.size + at / 2
      invariant every done in before.size..questions.size {
        questions[done].answer == tests[2 * (done - before.size) + Int(direction)]
      }

      invariant every done in 0..min(at, tests.size) {
        if done % 2 == Int(direction) {
          any question in questions { question.answer == tests[done] }
        }
      }

      questions.push(Question { letter: letter_at(questions.size), direction, answer: tests[at] })
    }
  }

  questions
}

// Returns the tests as the sheet and the key list them.
pub fn questions_of(made: Puzzle) -> List<Question> {
  // Each test is asked, and nothing else is.
  claim every question in result { made.tests().has(question.answer) }
  claim every test in made.tests() {
    any question in result { question.answer == test }
  }

  claim result.size == made.tests().size

  // No sentence is asked twice, whether in the same direction or in both.
  claim result.all_distinct(question => question.answer.sentence)

  // The user's own comes after those that there would be without it.
  claim match made.own_question {
    some(:posed(own)) => result[..result.size - 1] == deal(made.seed_tests)
      and result[result.size - 1].answer == own
      and result[result.size - 1].direction == :from_english
    none | some(:withheld(_)) => result == deal(made.seed_tests)
  }

  var questions = deal(made.seed_tests)
  if made.own_question is some(:posed(answer)) {
    questions.push(Question { letter: letter_at(questions.size), direction: :from_english, answer })
  }

  questions
}

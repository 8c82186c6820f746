// A puzzle, and the claims that hold for every one, whichever code asks for it.
import ./fairness { Doubt, Evidence }
import ./grammar { Grammar }
import ./language { Language }
import ./levels { Level }
import ./sentence { Sentence, is_well_formed }
import ./solver { Pair }

pub data Withheld { test: Pair, doubt: Doubt }

// A test that the user chose. It's judged as the seed's tests are.
pub type OwnQuestion = posed(Pair) | withheld(Withheld)

pub fn OwnQuestion.sentence(self) -> Sentence {
  match self {
    :posed(test) => test.sentence
    :withheld(each) => each.test.sentence
  }
}

pub type Puzzle {
  pub readonly seed: u64,
  pub readonly level: Level?,
  pub readonly is_shortened: Bool,  // The seed's full puzzle has more examples than were allowed.
  pub readonly language: Language,
  pub readonly examples: List<Pair>,
  pub readonly seed_tests: List<Pair>,
  pub readonly seed_withheld: List<Withheld>,
  pub readonly own_question: OwnQuestion? = none,
}
  // Any two grammars that fit the examples put a test into the same words, which are the key's.
  claim every test in @tests() { fairness.is_settled(@examples, test) }

  // None of them reads a test's words as any English but the key's.
  claim every test in @tests() { fairness.has_one_reading(@examples, test) }

  // Every word and ending that an answer needs appears in the examples.
  claim every test in @tests() {
    solver.is_covered(@language.grammar.rules, @examples, test.sentence)
  }

  // Each of those endings is seen on two different stems.
  claim every test in @tests() { fairness.is_taught(@language.grammar.rules, @examples, test) }

  // A graded test has the clues that its level calls for.
  claim every test in @tests() {
    fairness.needs_no_guess(@language.grammar.rules, @examples, test, @level)
  }

  // No fair test is withheld, and the reason that's given is true.
  claim every each in @withheld() {
    not fairness.is_fair(@language.grammar.rules, @examples, each.test, @level)
      and fairness.is_true_of(each.doubt, @language.grammar.rules, @examples, each.test, @level)
  }

  // Every sentence follows the language's grammar exactly, even one that's only in the key.
  claim solver.is_grammatical(@language.grammar, @examples)
  claim solver.is_grammatical(@language.grammar, @tests())
  claim solver.is_grammatical(@language.grammar, @withheld().map(each => each.test))

  // No sentence is tested twice.
  claim @tests().all_distinct(test => test.sentence)

  // No test is an example, in either language.
  claim every test in @tests() {
    every example in @examples {
      test.sentence != example.sentence and test.words != example.words
    }
  }

// Returns every test that's on the sheet.
pub fn Puzzle.tests(self) -> List<Pair> {
  if @own_question is some(:posed(own)) { @seed_tests + [own] } else { @seed_tests }
}

// Returns every test that's only in the key. The user may ask for one that's already among them.
pub fn Puzzle.withheld(self) -> List<Withheld> {
  if @own_question is some(:withheld(own)) and not @seed_withheld.has(own) {
    @seed_withheld + [own]
  } else {
    @seed_withheld
  }
}

// Two different pairs differ in both languages, if one of them has a single reading.
proof fn test_is_unlike_example(truth: Grammar, examples: [Pair], test: Pair, example: Pair) {
  require solver.is_grammatical(truth, examples), examples.has(example), not examples.has(test)
  require grammar.says(truth, test.sentence, test.words), fairness.has_one_reading(examples, test)
  claim test.sentence != example.sentence and test.words != example.words

  // If the words were the same, the example's English would be a second reading of the test.
  prove solver.reads_as(truth, examples, example.words, example.sentence)

  // If the English were the same, the words would be too.
  if test.sentence == example.sentence {
    grammar.says_one_thing(truth, test.sentence, test.words, example.words)
  }
}

// The seed's tests reach a Puzzle through this, which decides for itself which ones are fair.
pub fn pose(
  seed: u64,
  tongue: Language,
  examples: [Pair],
  candidates: [Pair],
  level: Level?,
  is_shortened: Bool = false,
) -> Puzzle {
  proved require solver.is_grammatical(tongue.grammar, examples)
  proved require solver.is_grammatical(tongue.grammar, candidates)
  proved require every test in candidates { not examples.has(test) }
  proved require candidates.all_distinct(test => test.sentence)

  claim result.seed == seed and identical(result.language, tongue) and result.examples == examples
  claim result.level == level and result.own_question is none

  // No test is lost or made up, and the fair ones are posed.
  claim result.tests()
    == candidates.filter(test => fairness.is_fair(tongue.grammar.rules, examples, test, level))
  claim result.withheld().map(each => each.test)
    == candidates.filter(test => not fairness.is_fair(tongue.grammar.rules, examples, test, level))

  evidence = Evidence(examples)
  var tests = List<Pair>(), withheld = List<Withheld>()
  for test in candidates {
    match evidence.doubt(tongue.grammar.rules, test, level) {
      none => tests.push(test)
      some(doubt) => withheld.push(Withheld { test, doubt })
    }
  }

  prove every test in tests {
    every example in examples {
      test.sentence != example.sentence and test.words != example.words
    }
  } by {
    test_is_unlike_example(tongue.grammar, examples, test, example)
  }

  Puzzle {
    seed,
    level,
    is_shortened,
    language: tongue,
    examples,
    seed_tests: tests,
    seed_withheld: withheld,
  }
}

// The user's own question reaches a Puzzle through this, which judges it as `pose` would.
pub fn Puzzle.with_own_question(self, asked: Sentence) -> Puzzle {
  proved require @own_question is none and is_well_formed(asked)
  proved require every pair in @examples + @seed_tests { pair.sentence != asked }

  claim result.own_question is some(own) and own.sentence() == asked
  claim identical(result, Puzzle { ..self, own_question: result.own_question })

  test = Pair { sentence: asked, words: @language.say(asked) }
  evidence = Evidence(@examples)
  own_question: OwnQuestion = match evidence.doubt(@language.grammar.rules, test, @level) {
    none => :posed(test)
    some(doubt) => :withheld(Withheld { test, doubt })
  }

  Puzzle { ..self, own_question }
}

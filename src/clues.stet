// What a graded puzzle's examples have to show so that nobody needs to guess. A solver doesn't know
// the repertoire, so it isn't enough that all of its grammars agree.
import ./contrast
import ./grammar { Ending, Rules, Shape }
import ./levels { Level }
import ./sentence { Phrase, Sentence }
import ./solver { Pair }

pub type Clue =
  | with_adjective(Ending)  // An example has the ending on a noun with an adjective.
  | minimal_pair(Ending)    // Two examples' meanings differ only in what the ending shows.

// A test with this meaning can only be posed at this level if the clue is given.
pub spec fn Clue.is_needed(self, level: Level?, rules: Rules, test: Sentence) -> Bool {
  match self {
    :with_adjective(ending) => level is not none and rules.has_with_adjective(test, ending)
    :minimal_pair(ending) => level == :easy
      and any word in rules.shapes(test) { word.has(:ending(ending)) }
  }
}

pub spec fn Clue.is_in(self, rules: Rules, examples: [Pair]) -> Bool {
  match self {
    :with_adjective(ending) => any example in examples {
      rules.has_with_adjective(example.sentence, ending)
    }
    :minimal_pair(ending) => any a in examples {
      any b in examples { is_minimal_pair(a.sentence, b.sentence, ending) }
    }
  }
}

fn in_other_number(phrase: Phrase) -> Phrase {
  Phrase { ..phrase, is_plural: not phrase.is_plural }
}

pub fn is_minimal_pair(a: Sentence, b: Sentence, ending: Ending) -> Bool {
  // A hint never sends a beginner to two examples that are the same, or that differ in two ways.
  claim if result { a != b and contrast.changes(a, b) == 1 }

  match ending {
    :case => a.object is some(object)
      and object != a.subject
      and b == Sentence { ..a, subject: object, object: a.subject }
    :plural => b == Sentence { ..a, subject: in_other_number(a.subject) }
      or (a.object is some(object) and b == Sentence { ..a, object: in_other_number(object) })
    :tense(:present) | :agreement => false
    :tense(tense) => (a.tense == :present and b == Sentence { ..a, tense })
      or (b.tense == :present and a == Sentence { ..b, tense })
  }
}

// Returns the positions of the minimal pair with the lowest first one, and then the lowest second.
pub fn find_minimal_pair(examples: [Pair], ending: Ending) -> (Int, Int)? {
  claim if result is some((first, second)) {
    0 <= first < second < examples.size
      and is_minimal_pair(examples[first].sentence, examples[second].sentence, ending)
  }

  claim every a in 0..examples.size {
    every b in 0..examples.size {
      if is_minimal_pair(examples[a].sentence, examples[b].sentence, ending) {
        result is some((first, second)) and (first < a or (first == a and second <= b))
      }
    }
  }

  for first in 0..examples.size {
    for second in first + 1..examples.size {
      if is_minimal_pair(examples[first].sentence, examples[second].sentence, ending) {
        return (first, second)
      }
    }
  }

  none
}

pub fn Clue.is_given(self, rules: Rules, examples: [Pair]) -> Bool {
  claim result == @is_in(rules, examples)

  match self {
    :with_adjective(ending) => examples.any(example => {
      rules.nouns_with_adjectives(example.sentence).any(noun => noun.has(:ending(ending)))
    })
    :minimal_pair(ending) => find_minimal_pair(examples, ending) is not none
  }
}

fn endings_in(words: [Shape]) -> List<Ending> {
  claim every ending: Ending {
    result.has(ending) == any word in words { word.has(:ending(ending)) }
  }

  var endings = List<Ending>()
  for word in words {
    for part in word {
      if part is :ending(ending) { endings.push(ending) }
    }
  }

  endings
}

// Returns the clues that a test calls for, in the order of its endings.
pub fn needed(level: Level?, rules: Rules, test: Sentence) -> List<Clue> {
  claim every clue: Clue { result.has(clue) == clue.is_needed(level, rules, test) }

  if level is none { return [] }

  var wanted =
    endings_in(rules.nouns_with_adjectives(test)).map(ending => Clue.with_adjective(ending))
  if level == :easy {
    wanted.append(endings_in(rules.shapes(test)).map(ending => Clue.minimal_pair(ending)))
  }

  wanted
}

pub fn first_missing(level: Level?, rules: Rules, examples: [Pair], test: Sentence) -> Clue? {
  claim if result is some(clue) {
    clue.is_needed(level, rules, test) and not clue.is_in(rules, examples)
  }

  claim if result is none {
    every clue: Clue {
      if clue.is_needed(level, rules, test) { clue.is_in(rules, examples) }
    }
  }

  needed(level, rules, test).first_where(clue => not clue.is_given(rules, examples))
}

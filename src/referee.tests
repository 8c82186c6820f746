// A plain model of the rules against guessing. It mustn't share any code with clues.stet.
import ./clues { Clue }
import ./grammar { Ending, Rules }
import ./puzzle { Puzzle }
import ./sentence { Phrase, Sentence }

pub const paired_endings: List<Ending> = [:case, :plural, :tense(:past), :tense(:future)]

fn phrases_of(sentence: Sentence) -> List<Phrase> {
  if sentence.object is some(object) { [sentence.subject, object] } else { [sentence.subject] }
}

// Returns the ending that these two are a minimal pair for.
pub fn contrasted(a: Sentence, b: Sentence) -> Ending? {
  if a == b or a.verb != b.verb { return none }

  (these, those) = (phrases_of(a), phrases_of(b))
  if a.tense != b.tense {
    [marked] = [a.tense, b.tense].filter(tense => tense != :present) else return none
    return if these == those { :tense(marked) } else { none }
  }

  if these == those.reversed() { return :case }
  if these.map(one => (one.noun, one.adjective)) != those.map(one => (one.noun, one.adjective)) {
    return none
  }

  more_plurals = these.count(one => one.is_plural) - those.count(one => one.is_plural)
  if more_plurals.abs() == 1 { :plural } else { none }
}

// Returns the numbers of each minimal pair for this ending, either way round.
pub fn minimal_pairs(made: Puzzle, ending: Ending) -> List<(Int, Int)> {
  var pairs = List<(Int, Int)>()
  for i, a in made.examples {
    for j, b in made.examples {
      if contrasted(a.sentence, b.sentence) == ending { pairs.push((i + 1, j + 1)) }
    }
  }

  pairs
}

// Returns the endings from left to right, each with whether it's on a noun that has an adjective.
fn endings_of(rules: Rules, sentence: Sentence) -> List<(Ending, Bool)> {
  words = rules.shapes(sentence)
  var endings = List<(Ending, Bool)>()
  for at, word in words {
    beside = words.get(if rules.adjective_precedes_noun { at - 1 } else { at + 1 })
    has_adjective = beside is some(other) and other[0] is :adjective(_)
    for part in word {
      if part is :ending(ending) { endings.push((ending, has_adjective)) }
    }
  }

  endings
}

// Returns the first clue that a solver of this test would lack.
pub fn objection(made: Puzzle, test: Sentence) -> Clue? {
  level = try made.level
  rules = made.language.grammar.rules
  seen = made.examples.flat_map(example => endings_of(rules, example.sentence))
  for (ending, has_adjective) in endings_of(rules, test) {
    if has_adjective and not seen.has((ending, true)) { return :with_adjective(ending) }
    if level == :easy and minimal_pairs(made, ending).is_empty() { return :minimal_pair(ending) }
  }

  none
}

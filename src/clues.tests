import ./referee
import ./samples { cat, cats, dog, dogs, plain_rules, sees, sings }
import ./sentence { Vocabulary }

const big_cat = Phrase { noun: :cat, adjective: :big }
const big_cats = Phrase { noun: :cat, is_plural: true, adjective: :big }

// Clues don't depend on how the words are spelled.
fn unspelled(sentences: [Sentence]) -> List<Pair> {
  sentences.map(sentence => Pair { sentence, words: [] })
}

test is_minimal_pair {
  sees(cats, dog), sees(dog, cats), :case               => true
  sees(cats, dog), sees(dogs, cat), :case               => false  // Both nouns change their number too.
  sees(cat, dog), sees(cat, dogs), :plural              => true
  sees(cat, dog), sees(cats, dogs), :plural             => false
  sings(cat, :past), sings(cat), :tense(:past)          => true
  sings(cat, :past), sings(cat, :future), :tense(:past) => false
  sings(cat, :past), sings(dog), :tense(:past)          => false
}

test "any two sentences are a minimal pair just if the referee says so" {
  sentences =
    Vocabulary { nouns: [:cat, :dog], verbs: [:see, :hear, :sing], adjectives: [] }.sentences()
  for a in sentences {
    for b in sentences {
      for ending in referee.paired_endings {
        expect is_minimal_pair(a, b, ending) == (referee.contrasted(a, b) == ending)
      }
    }
  }
}

test "of several minimal pairs, the lowest first number wins, and then the lowest second" {
  examples = unspelled([sees(cat, dog), sings(cat), sings(cats), sees(cats, dog), sees(cat, dogs)])
  expect find_minimal_pair(examples, :plural) == (0, 3)
  expect find_minimal_pair(examples, :case) is none
}

test "each ending of a noun with an adjective has to be seen on such a noun" {
  level = each(Level.medium, :hard)
  answer = sees(dog, big_cats)

  // Both endings are here, but on the other noun.
  var examples = unspelled([sees(big_cat, dogs)])
  expect first_missing(none, plain_rules, examples, answer) is none
  expect first_missing(level, plain_rules, examples, sees(big_cat, dogs, :past)) is none
  expect first_missing(level, plain_rules, examples, answer) == :with_adjective(:plural)

  case_first = Rules { ..plain_rules, plural_precedes_case: false }
  expect first_missing(level, case_first, examples, answer) == :with_adjective(:case)

  examples.append(unspelled([sings(big_cats)]))
  expect first_missing(level, plain_rules, examples, answer) == :with_adjective(:case)

  examples.append(unspelled([sees(dog, big_cat)]))
  expect first_missing(level, plain_rules, examples, answer) is none
}

test "only an easy test needs minimal pairs, and the first that's missing goes by its words" {
  examples = unspelled([sings(cat), sings(cats)])
  answer = sees(cats, dog, :past)
  expect first_missing(:easy, plain_rules, examples, sings(dogs)) is none
  expect first_missing(:easy, plain_rules, examples, answer) == :minimal_pair(:case)
  expect first_missing(:easy, Rules { ..plain_rules, order: :vso }, examples, answer)
    == :minimal_pair(:tense(:past))
  expect first_missing(each(Level.medium, :hard), plain_rules, examples, answer) is none
}

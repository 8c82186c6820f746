import ./drafting { make_puzzle }
import ./questions { questions_of }
import ./samples { cat, cats, dog, dogs, sample_grammar }
import ./sentence { Vocabulary }
import ./summary

test "a test is withheld if two grammars that fit would order its endings differently" {
  vocabulary = Vocabulary { nouns: [:cat, :dog], verbs: [:see, :sing], adjectives: [] }
  tongue = Language { name: "Sample", vocabulary, grammar: sample_grammar() }
  sentences: List<Sentence> = [
    Sentence { subject: cat, verb: :sing },
    Sentence { subject: dogs, verb: :sing },
    Sentence { subject: cats, verb: :see, object: dog },
    Sentence { subject: dog, verb: :see, object: cat },
    Sentence { subject: cats, verb: :sing },
    Sentence { subject: dog, verb: :see, object: cats },
  ]

  pairs = sentences.map(sentence => Pair { sentence, words: tongue.say(sentence) })
  puzzle = pose(0, tongue, pairs[..4], pairs[4..], none)
  expect puzzle.tests() == [pairs[4]]
  expect puzzle.withheld().map(each => each.test) == [pairs[5]]
  expect puzzle.withheld()[0].doubt is :disputed(_)
}

test "seed 1's test E would be withheld from a graded sheet, since it takes a guess" {
  made = make_puzzle(1)
  graded = pose(1, made.language, made.examples, [questions_of(made)[4].answer], :medium)
  expect graded.withheld().map(each => summary.describe_doubt(made.language.grammar, each.doubt))
    == ["No example has an adjective on a noun with -kom."]
}

import ./drafting { make_puzzle }
import ./questions { questions_of }
import ./samples { cat, cats, dog, dogs, sample_grammar, sees, sings, translated }
import ./sentence { Vocabulary }
import ./summary

test "a test is withheld if two grammars that fit would order its endings differently" {
  vocabulary = Vocabulary { nouns: [:cat, :dog], verbs: [:see, :sing], adjectives: [] }
  tongue = Language { name: "Sample", vocabulary, grammar: sample_grammar() }
  examples =
    [sings(cat), sings(dogs), sees(cats, dog), sees(dog, cat)].map(each => translated(each))
  (settled, disputed) = (translated(sings(cats)), translated(sees(dog, cats)))
  puzzle = pose(0, tongue, examples, [settled, disputed], none)
  expect puzzle.tests() == [settled]
  expect puzzle.withheld().map(each => each.test) == [disputed]
  expect puzzle.withheld()[0].doubt is :disputed(_)
}

test "a test that takes a guess is posed if it's ungraded, and withheld if it's graded" {
  made = make_puzzle(1)
  graded = pose(1, made.language, made.examples, [questions_of(made)[4].answer], :medium)
  expect graded.withheld().map(each => summary.describe_doubt(made.language.grammar, each.doubt))
    == ["No example has an adjective on a noun with -kom."]
}

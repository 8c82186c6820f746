import ./sentence { Adjective, Noun, Phrase }

fn read_typed(typed: Str) -> Sentence {
  vocabulary = Vocabulary { nouns: [:cat, :goose], verbs: [:see, :swim], adjectives: [:big, :shy] }
  read_sentence(vocabulary, typed)
}

test "capitals, extra spaces and a missing full stop are ignored" {
  typed = each(
    "The geese will see the shy cat.",
    "the geese will see the shy cat",
    "  tHE GEESE   Will\tsee the\u{a0}shy CAT . \n",
  )

  expect read_typed(typed) == Sentence {
    subject: Phrase { noun: :goose, is_plural: true },
    verb: :see,
    tense: :future,
    object: Phrase { noun: :cat, adjective: :shy },
  }
}

test "a sentence is read back as itself, unless it has two adjectives or a noun twice" (
  noun: Noun,
  verb: Verb,
  adjective: Adjective,
) {
  other: Noun = if noun == :cat { :dog } else { :cat }
  vocabulary = Vocabulary { nouns: [noun, other], verbs: [verb], adjectives: [adjective] }
  for meant in vocabulary.sentences() {
    if meant.subject.adjective is not none and meant.object?.adjective is not none {
      expect read_sentence(vocabulary, meant.english()) fails :two_adjectives
    } else if meant.object?.noun == meant.subject.noun {
      expect read_sentence(vocabulary, meant.english()) fails :noun_twice
    } else {
      expect read_sentence(vocabulary, meant.english()) == meant
    }
  }
}

test "the first word that the language lacks is named, whatever else is wrong" {
  (typed, word) = each(
    ("The cat sees the dog.", "dog"),
    ("The tiny dog tickled the owl.", "tiny"),
    ("The cats chases the OWLS", "chases"),
    ("The big cat sees the big cat quickly.", "quickly"),
    ("The gooses swam.", "gooses"),
    ("A cat swims.", "a"),
    ("The cat swims..", "swims."),
    ("The çat swims.", "çat"),
  )

  expect read_typed(typed) fails :unknown_word(named) and named == word
}

test "two adjectives, a noun twice, and a missing or extra object each get their own reason" {
  expect read_typed("The big shy cat swims.") fails :two_adjectives
  expect read_typed("The goose sees the geese.") fails :noun_twice
  expect read_typed("The cat will see.") fails :missing_object(:see)
  expect read_typed("The cat swam the goose.") fails :extra_object(:swim)
}

test "the right words in the wrong form or order are refused" {
  typed = each(
    "",
    ".",
    "The cat.",
    "The cats swims.",
    "The cat swim.",
    "The cat will swims.",
    "The cat will swam.",
    "The cat will will swim.",
    "Cats swim.",
    "The cat sees geese.",
    "The cat big swims.",
    "The cat the goose sees.",
    "Will the cat swim",
    "The cat swims the",
    "The cat swims swims.",
  )

  expect read_typed(typed) fails :wrong_form
}

test "any text that ends in the middle of a phrase is refused" (typed: Text) {
  expect read_typed("{typed} the") fails _
}

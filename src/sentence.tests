test "English marks number and tense" {
  fox = Phrase { noun: :fox }
  geese = Phrase { noun: :goose, is_plural: true, adjective: :shy }
  expect Sentence { subject: fox, verb: :sing }.english() == "The fox sings."
  expect Sentence { subject: geese, verb: :sing }.english() == "The shy geese sing."
  expect Sentence { subject: fox, verb: :see, tense: :past, object: geese }.english()
    == "The fox saw the shy geese."
  expect Sentence { subject: geese, verb: :carry, tense: :future, object: fox }.english()
    == "The shy geese will carry the fox."
}

test "a vocabulary's sentences have an object just when the verb takes one" {
  sentences =
    Vocabulary { nouns: [:cat, :owl], verbs: [:see, :swim], adjectives: [:big] }.sentences()

  // There are 8 phrases and 3 tenses.
  expect sentences.size == 8 * 3 * 8 + 8 * 3
  expect sentences.all(sentence => (sentence.object is not none) == (sentence.verb == :see))
}

test "no two meanings share an English sentence" {
  vocabulary = each(
    Vocabulary { nouns: Noun.all, verbs: [:see], adjectives: [] },
    Vocabulary { nouns: [:cat], verbs: Verb.all, adjectives: [] },
    Vocabulary { nouns: [:cat], verbs: [:see], adjectives: Adjective.all },
  )

  sentences = vocabulary.sentences()
  expect Set.of(sentences.map(sentence => sentence.english())).size == sentences.size
}

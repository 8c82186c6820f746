import ./rudeness { rude_words_in }

test "English marks number and tense" {
  fox = Phrase { noun: :fox }
  geese = Phrase { noun: :goose, is_plural: true, adjective: :shy }
  expect Sentence { subject: fox, verb: :sing }.english() == "The fox sings."
  expect Sentence { subject: geese, verb: :sing }.english() == "The shy geese sing."
  expect Sentence { subject: fox, verb: :see, tense: :past, object: geese }.english()
    == "The fox saw the shy geese."
  expect Sentence { subject: geese, verb: :carry, tense: :future, object: fox }.english()
    == "The shy geese will carry the fox."
}

test "a vocabulary's sentences have an object just when the verb takes one" {
  sentences =
    Vocabulary { nouns: [:cat, :owl], verbs: [:see, :swim], adjectives: [:big] }.sentences()

  // There are 8 phrases and 3 tenses.
  expect sentences.size == 8 * 3 * 8 + 8 * 3
  expect sentences.all(sentence => (sentence.object is not none) == (sentence.verb == :see))
}

test "no two meanings share an English sentence" {
  vocabulary = each(
    Vocabulary { nouns: Noun.all, verbs: [:see], adjectives: [] },
    Vocabulary { nouns: [:cat], verbs: Verb.all, adjectives: [] },
    Vocabulary { nouns: [:cat], verbs: [:see], adjectives: Adjective.all },
  )

  sentences = vocabulary.sentences()
  expect Set.of(sentences.map(sentence => sentence.english())).size == sentences.size
}

// These are spelled out apart from the tables in sentence.stet, so that a slip there shows. A word
// that isn't listed has to be regular.
table plural_of(noun: Str) -> Text {
  "child" => "children"
  "fox"   => "foxes"
  "goose" => "geese"
  "mouse" => "mice"
  "wolf"  => "wolves"
  else    => "{noun}s"
}

table past_of(verb: Str) -> Text {
  "carry" => "carried"
  "feed"  => "fed"
  "find"  => "found"
  "hear"  => "heard"
  "see"   => "saw"
  "sing"  => "sang"
  "sleep" => "slept"
  "swim"  => "swam"
  else    => "{verb.trim_suffix("e")}ed"
}

test "every noun has its English plural, as a subject and as an object" {
  noun = each(Noun.all)
  one = Phrase { noun }
  many = Phrase { noun, is_plural: true }
  expect Sentence { subject: one, verb: :see, object: many }.english()
    == "The {noun.name} sees the {plural_of(noun.name)}."
  expect Sentence { subject: many, verb: :see, object: one }.english()
    == "The {plural_of(noun.name)} see the {noun.name}."
}

test "every verb has its English forms, in each tense and number" {
  verb = each(Verb.all)
  singular: Text = if verb == :carry { "carries" } else { "{verb.name}s" }
  past = past_of(verb.name)
  said = [false, true].flat_map(is_plural => {
    subject = Phrase { noun: :cat, is_plural }
    Tense.all.map(tense => Sentence { subject, verb, tense }.english())
  })

  expect said == [
    "The cat {past}.",
    "The cat {singular}.",
    "The cat will {verb.name}.",
    "The cats {past}.",
    "The cats {verb.name}.",
    "The cats will {verb.name}.",
  ]
}

test "just the verbs that need no object in English go without one" {
  expect Verb.all.filter(verb => not verb.takes_object)
    == [:dance, :jump, :laugh, :sing, :sleep, :sneeze, :swim, :yawn]
}

test "no English word has a rude piece, in any of its forms" {
  forms = Noun.all.map(noun => "{noun.name} {noun.plural}")
    + Verb.all.map(verb => "{verb.name} {verb.singular} {verb.past}")
    + Adjective.all.map(adjective => "{adjective.name}")

  expect rude_words_in(forms.join(" ")) == []
}

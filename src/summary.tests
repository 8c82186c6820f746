import ./grammar { Rules }
import ./rudeness { listed_pieces, rude_words_in }
import ./samples { cat, cats, dog, dogs, plain_rules, rules_in_words, sample_grammar, translated }
import ./sentence { Phrase, Sentence, Tense }
import ./student { Student }

test "a plain grammar is described" {
  expect rules_in_words(sample_grammar()) == [
    "The word order is subject, then object, then verb.",
    "The object, the one that something is done to, takes -n (the accusative case).",
    "A plural noun takes -ki, which comes before -n in a word that has both.",
    "An adjective comes before its noun, and never takes an ending.",
    "A verb takes -da in the past, no tense ending in the present and -pu in the future.",
  ]
}

test "a grammar that differs in every rule is described" {
  rules = Rules {
    order: :vos,
    case: :ergative,
    plural_precedes_case: false,
    marks_present: true,
    adjective_precedes_noun: false,
    adjective_agreement: :number,
    verb_agreement: :object_after_tense,
  }

  expect rules_in_words(sample_grammar(rules)) == [
    "The word order is verb, then object, then subject.",
    "The subject takes -n, but only if it’s an agent who acts on an object (the ergative case).",
    "A plural noun takes -ki, which comes after -n in a word that has both.",
    "An adjective comes after its noun, and repeats the noun’s -ki, but not its -n.",
    "A verb takes -da in the past, -se in the present and -pu in the future.",
    "A verb agrees with a plural object by taking -ya, which comes after any tense ending.",
  ]
}

test "no two grammars in the repertoire have the same description" {
  descriptions = grammar.repertoire().map(rules => rules_in_words(sample_grammar(rules)))
  expect Set.of(descriptions).size == descriptions.size
}

// Returns a sentence for each tense, and each mix of numbers with an object and without.
fn varied_sentences() -> List<Sentence> {
  var sentences = List<Sentence>()
  for tense in Tense.all {
    for is_plural in [false, true] {
      subject = Phrase { noun: :cat, is_plural, adjective: :big }
      sentences.push(Sentence { subject, verb: :sing, tense })
      for object in [dog, Phrase { noun: :dog, is_plural: true, adjective: :big }] {
        sentences.push(Sentence { subject, verb: :see, tense, object })
      }
    }
  }

  sentences
}

// The proofs take the rules as grammar.stet applies them, so this is what pins their meaning.
test "every grammar in the repertoire translates as its description says" {
  stems = Map.of_pairs<Text, Text>([
    ("cat", "miro"),
    ("dog", "balo"),
    ("see", "teli"),
    ("sing", "lalo"),
    ("big", "gomo"),
  ])

  sentences = varied_sentences()
  for rules in grammar.repertoire() {
    truth = sample_grammar(rules)
    reader = Student { rules: rules_in_words(truth), stems }
    for sentence in sentences {
      expect truth.translate(sentence) == reader.translate(sentence)
    }
  }
}

test label {
  :accusative, :noun(:goose)          => "goose"
  :accusative, :ending(:tense(:past)) => "PST"
  :accusative, :ending(:case)         => "ACC"
  :ergative, :ending(:case)           => "ERG"
  :nominative, :ending(:case)         => "NOM"
}

expect meaning(:ergative, :ending(:case)) == "ergative (ERG)"

test "a doubt says what's missing, or how a rival differs" {
  truth = sample_grammar()
  expect describe_doubt(truth, :too_little_shown(:verb(:see)))
    == "No example has the word for “see”."
  expect describe_doubt(truth, :too_little_shown(:ending(:plural)))
    == "The examples don’t show -ki on two different stems."
  expect describe_doubt(truth, :disputed(:cannot_say))
    == "Another grammar that fits the examples would need an ending that they don’t show."
  expect describe_doubt(truth, :disputed(:says(["mironki", "lalo"])))
    == "Another grammar that fits the examples says “mironki lalo”."
  expect describe_doubt(truth, :disputed(:says(["mirape", "lalo"])))
    == "Another grammar that fits the examples says it in other words."
  expect describe_doubt(truth, :disputed(:reads(Sentence { subject: dog, verb: :sing })))
    == "A grammar that fits the examples also reads it as “The dog sings.”"
  expect describe_doubt(truth, :missing(:with_adjective(:case)))
    == "No example has an adjective on a noun with -n."
  expect describe_doubt(truth, :missing(:minimal_pair(:plural))) == "No minimal pair shows -ki."
}

test "a doubt has no rude word, whatever a rival says" {
  rude = "mi{each(listed_pieces.words().list())}o"
  words: List<Text> = each([rude, "lalo"], ["lalo", rude])
  expect rude_words_in(describe_doubt(sample_grammar(), :disputed(:says(words)))) == []
}

// Returns the first two words of each rule that these examples leave starred.
fn starred(sentences: [Sentence]) -> List<Text> {
  evidence = Evidence(sentences.map(sentence => translated(sentence)))
  describe_rules(sample_grammar())
    .filter(line => is_unsettled(evidence, line))
    .map(line => line.text.words().list()[..2].join(" "))
}

test "a rule keeps its star until the examples settle all of it" {
  var sentences: List<Sentence> = [
    Sentence { subject: cat, verb: :sing },
    Sentence { subject: dogs, verb: :sing },
    Sentence { subject: cats, verb: :see, object: dog },
    Sentence { subject: dog, verb: :see, tense: :past, object: cat },
  ]

  expect starred(sentences) == ["A plural", "An adjective", "A verb"]

  // Every rival has a future ending, but until now it could have had any spelling.
  sentences.push(Sentence { subject: cat, verb: :sing, tense: :future })
  expect starred(sentences) == ["A plural", "An adjective"]

  sentences.push(Sentence { subject: Phrase { ..cat, adjective: :big }, verb: :see, object: dogs })
  expect starred(sentences) == ["An adjective"]

  sentences.push(Sentence { subject: cat, verb: :see, object: Phrase { ..dogs, adjective: :big } })
  expect starred(sentences) == []
}

import ./samples { cat, cats, dog, dogs, plain_rules, sample_grammar, translated }

fn say(rules: Rules, sentence: Sentence) -> Text {
  translated(sentence, sample_grammar(rules)).words.join(" ")
}

const cat_sees_dog = Sentence { subject: cat, verb: :see, object: dog }
const cat_sings = Sentence { subject: cat, verb: :sing }

fn in_order(order: WordOrder) -> Text { say(Rules { ..plain_rules, order }, cat_sees_dog) }

test in_order {
  :sov => "miro balon teli"
  :svo => "miro teli balon"
  :vso => "teli miro balon"
  :vos => "teli balon miro"
  :ovs => "balon teli miro"
  :osv => "balon miro teli"
}

fn with_case(case: Case) -> (Text, Text) {
  rules = Rules { ..plain_rules, case }
  (say(rules, cat_sees_dog), say(rules, cat_sings))
}

test with_case {
  :accusative => ("miro balon teli", "miro lalo")
  :ergative   => ("miron balo teli", "miro lalo")
  :nominative => ("miron balo teli", "miron lalo")
}

test "the past and future always have an ending, and the present may" {
  expect say(plain_rules, Sentence { ..cat_sings, tense: :past }) == "miro laloda"
  expect say(plain_rules, Sentence { ..cat_sings, tense: :future }) == "miro lalopu"
  expect say(Rules { ..plain_rules, marks_present: true }, cat_sings) == "miro lalose"
}

test "an adjective stands beside its noun, and may repeat its endings" {
  sentence = Sentence { ..cat_sees_dog, object: Phrase { ..dogs, adjective: :big } }
  expect say(plain_rules, sentence) == "miro gomo balokin teli"
  expect say(Rules { ..plain_rules, adjective_precedes_noun: false }, sentence)
    == "miro balokin gomo teli"
  expect say(Rules { ..plain_rules, adjective_agreement: :number }, sentence)
    == "miro gomoki balokin teli"

  rules = Rules {
    ..plain_rules,
    adjective_agreement: :number_and_case,
    plural_precedes_case: false,
  }

  expect say(rules, sentence) == "miro gomonki balonki teli"
}

// Returns the verb with a plural subject, and then with a plural object.
fn agreeing(verb_agreement: VerbAgreement) -> List<Text> {
  saw = Sentence { ..cat_sees_dog, tense: :past }
  [Sentence { ..saw, subject: cats }, Sentence { ..saw, object: dogs }].map(sentence => {
    copy say(Rules { ..plain_rules, verb_agreement }, sentence).cut_last(' ').1 else ""
  })
}

test agreeing {
  :absent               => ["telida", "telida"]
  :subject_before_tense => ["teliyada", "telida"]
  :subject_after_tense  => ["telidaya", "telida"]
  :object_before_tense  => ["telida", "teliyada"]
  :object_after_tense   => ["telida", "telidaya"]
  :either_before_tense  => ["teliyada", "teliyada"]
  :either_after_tense   => ["telidaya", "telidaya"]
}

test "a word that the lexicon lacks has no translation" {
  expect sample_grammar().translate(Sentence { subject: cat, verb: :swim }) is none
}

test "the repertoire lists each set of rules once" {
  expect repertoire().size == 3024
  expect Set.of(repertoire()).size == 3024
}

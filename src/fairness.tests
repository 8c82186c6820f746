import ./samples { cat, cats, dog, dogs, plain_rules, sample_grammar, sees, sings, translated }

fn evidence_from(examples: [Sentence]) -> Evidence {
  Evidence(examples.map(example => translated(example)))
}

fn Evidence.show(edit self, example: Sentence) { @add(translated(example)) }

fn Evidence.doubt_about(self, test: Sentence, level: Level? = none) -> Doubt? {
  @doubt(plain_rules, translated(test), level)
}

test "a stem has to be shown, and an ending on two stems" {
  var evidence = evidence_from([sings(cat)])
  expect evidence.doubt_about(sings(dog)) == :too_little_shown(:noun(:dog))

  evidence.show(sees(dogs, cat))
  evidence.show(sees(dog, cat))
  evidence.show(sings(dogs))
  expect evidence.doubt_about(sings(dog)) is none
  expect evidence.doubt_about(sings(cats)) == :too_little_shown(:ending(:plural))

  evidence.show(sees(cats, cat))
  expect evidence.doubt_about(sings(cats)) is none
}

test "a test whose parts are all shown is still withheld while grammars dispute it" {
  var evidence = evidence_from([sings(cat), sings(dogs), sees(cats, dog), sees(dog, cat)])
  expect evidence.doubt_about(sees(dog, cats)) is some(:disputed(_))

  evidence.show(sees(cat, dogs))
  expect evidence.doubt_about(sees(dog, cats)) is none
}

test "a test is withheld for its second reading, though every grammar agrees on its words" {
  var punning = sample_grammar()
  punning.lexicon[:noun(:dog)] = "miroki"
  pairs = [
    sings(cat),
    sings(dogs),
    sees(cats, dog),
    sees(dog, cat),
    sees(cat, dogs),
    sings(cats),
  ].map(sentence => translated(sentence, punning))

  expect Evidence(pairs[..5]).doubt(plain_rules, pairs[5]) == :disputed(:reads(sings(dog)))
}

test "adding examples one by one leaves the same rivals as starting with all of them" {
  examples = [sings(cat), sings(dogs), sees(cats, dog)].map(sentence => translated(sentence))
  var evidence = Evidence([examples[0]])
  for example in examples[1..] { evidence.add(example) }

  rivals = Evidence(examples).rivals
  expect evidence.rivals.size == rivals.size
  expect rivals.all(rival => evidence.rivals.has(rival))
}

test "a missing clue is only the reason when there's no other" {
  var evidence = evidence_from([sings(cat), sings(dogs)])
  expect evidence.doubt_about(sings(cats), :easy) == :too_little_shown(:ending(:plural))

  evidence.show(sees(cats, dog))
  evidence.show(sees(dog, cat))
  expect evidence.doubt_about(sees(dog, cats), :easy) is some(:disputed(_))
  expect evidence.doubt_about(sings(cats)) is none
  expect evidence.doubt_about(sings(cats), :easy) == :missing(:minimal_pair(:plural))

  evidence.show(sings(dog))
  expect evidence.doubt_about(sings(cats), :easy) is none
}

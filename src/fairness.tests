import ./samples { cat, cats, dog, dogs, plain_rules, sample_grammar }
import ./sentence { Phrase, Sentence }

fn pair(sentence: Sentence) -> Pair {
  Pair { sentence, words: sample_grammar().translate(sentence) else panic("it has every part") }
}

fn sings(subject: Phrase) -> Pair { pair(Sentence { subject, verb: :sing }) }

fn sees(subject: Phrase, object: Phrase) -> Pair { pair(Sentence { subject, verb: :see, object }) }

test "a stem has to be shown, and an ending on two stems" {
  var evidence = Evidence([sings(cat)])
  expect evidence.doubt(plain_rules, sings(dog)) == :too_little_shown(:noun(:dog))

  evidence.add(sees(dogs, cat))
  evidence.add(sees(dog, cat))
  evidence.add(sings(dogs))
  expect evidence.doubt(plain_rules, sings(dog)) is none
  expect evidence.doubt(plain_rules, sings(cats)) == :too_little_shown(:ending(:plural))

  evidence.add(sees(cats, cat))
  expect evidence.doubt(plain_rules, sings(cats)) is none
}

test "a test whose parts are all shown is still withheld while grammars dispute it" {
  var evidence = Evidence([sings(cat), sings(dogs), sees(cats, dog), sees(dog, cat)])
  expect evidence.doubt(plain_rules, sees(dog, cats)) is some(:disputed(_))

  evidence.add(sees(cat, dogs))
  expect evidence.doubt(plain_rules, sees(dog, cats)) is none
}

test "a test is withheld for its second reading, though every grammar agrees on its words" {
  var punning = sample_grammar()
  punning.lexicon[:noun(:dog)] = "miroki"
  pairs = [
    sings(cat),
    sings(dogs),
    sees(cats, dog),
    sees(dog, cat),
    sees(cat, dogs),
    sings(cats),
  ].map(each => Pair {
    ..each,
    words: punning.translate(each.sentence) else panic("it has every part"),
  })

  expect Evidence(pairs[..5]).doubt(plain_rules, pairs[5]) == :disputed(:reads(sings(dog).sentence))
}

test "adding examples one by one leaves the same rivals as starting with all of them" {
  examples: List<Pair> = [sings(cat), sings(dogs), sees(cats, dog)]
  var evidence = Evidence([examples[0]])
  for example in examples[1..] { evidence.add(example) }

  rivals = Evidence(examples).rivals
  expect evidence.rivals.size == rivals.size
  expect rivals.all(rival => evidence.rivals.has(rival))
}

test "a missing clue is only the reason when there's no other" {
  var evidence = Evidence([sings(cat), sings(dogs)])
  expect evidence.doubt(plain_rules, sings(cats), :easy) == :too_little_shown(:ending(:plural))

  evidence.add(sees(cats, dog))
  evidence.add(sees(dog, cat))
  expect evidence.doubt(plain_rules, sees(dog, cats), :easy) is some(:disputed(_))
  expect evidence.doubt(plain_rules, sings(cats)) is none
  expect evidence.doubt(plain_rules, sings(cats), :easy) == :missing(:minimal_pair(:plural))

  evidence.add(sings(dog))
  expect evidence.doubt(plain_rules, sings(cats), :easy) is none
}

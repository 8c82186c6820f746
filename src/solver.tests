import ./samples { cat, cats, dog, dogs, sample_grammar, sees, sings, translated }

fn pair(sentence: Sentence, text: Str) -> Pair {
  Pair { sentence, words: text.words().map(word => copy word) }
}

fn objection(examples: [Pair], answer: Pair) -> Dissent? {
  first_dissent(fitting_grammars(examples), answer)
}

test "one sentence doesn't say which word is which" {
  nouns = fitting_grammars([pair(sings(cat), "miro lalo")])
    .filter_map(fit => { copy fit.lexicon.get(:noun(:cat)) })

  // With a nominative ending, the stem could stop at any letter.
  expect Set.of(nouns)
    == Set.of<grammar.Letters>(["miro", "mir", "mi", "m", "lalo", "lal", "la", "l"])
}

test "the order of two endings is open until an example has both" {
  var examples = [
    pair(sings(cat), "miro lalo"),
    pair(sings(dog), "balo lalo"),
    pair(sings(dogs), "baloki lalo"),
    pair(sees(cat, dog), "miro balon teli"),
  ].list()

  expect objection(examples, pair(sings(cats), "miroki lalo")) is none

  answer = pair(sees(dog, cats), "balo mirokin teli")
  examples.push(pair(sees(cats, dog), "miroki balon teli"))
  expect fitting_grammars(examples)
    .any(rival => dissent(rival, answer) == :says(["balo", "mironki", "teli"]))

  examples.push(pair(sees(cat, dogs), "miro balokin teli"))
  expect objection(examples, answer) is none
}

test "an ending that only ever has one stem can't be cut off it" {
  examples = [pair(sings(cat), "miro lalo"), pair(sings(dogs), "baloki lalo")]
  expect objection(examples, pair(sings(cats), "miroki lalo")) is some(:says(_))
}

test "a word that no example shows can't be said" {
  expect objection([pair(sings(cat), "miro lalo")], pair(sings(dog), "balo lalo")) == :cannot_say
}

test "words with two readings draw dissent" {
  var rival = sample_grammar()
  rival.lexicon[:noun(:dog)] = "miroki"
  expect dissent(rival, pair(sings(cats), "miroki lalo")) == :reads(sings(dog))
  expect dissent(rival, pair(sings(cat), "miro lalo")) is none
}

test "a rude dissent is only given if there's no other" {
  answer = pair(sings(cat), "miro lalo")
  agreeing = sample_grammar()
  var rude = sample_grammar(), polite = sample_grammar()
  rude.lexicon[:noun(:cat)] = "mirape"
  polite.lexicon[:noun(:cat)] = "mir"
  expect first_dissent([rude, agreeing, polite, rude], answer) == :says(["mir", "lalo"])
  expect first_dissent([rude, agreeing], answer) == :says(["mirape", "lalo"])
}

test "nothing fits examples that contradict each other" {
  expect fitting_grammars([pair(sings(cat), "miro lalo"), pair(sings(cat), "balo lalo")]).is_empty()
  expect fitting_grammars([pair(sings(cat), "miro")]).is_empty()
}

// Two letters make the parts run into each other in every possible way.
table Spelling | letters: Str {
  a            | "a"
  b            | "b"
  aa           | "aa"
  ab           | "ab"
  ba           | "ba"
}

fn muddled_grammar(rules: Rules, spellings: [Spelling; 11]) -> Grammar {
  var muddled = sample_grammar(rules)
  for at, part in muddled.lexicon.keys() { muddled.lexicon[part] = spellings[at].letters }
  muddled
}

fn sample_sentences() -> List<Sentence> {
  Vocabulary { nouns: [:cat, :dog], verbs: [:see, :sing], adjectives: [:big] }.sentences()
}

fn pair_in(truth: Grammar, index: u8) -> Pair {
  sentences = sample_sentences()
  translated(sentences[Int(index) % sentences.size], truth)
}

test "the search finds the true grammar, and only grammars that fit" (
  rules: Rules,
  spellings: [Spelling; 11],
  indexes: [u8; 4],
) {
  truth = muddled_grammar(rules, spellings)
  examples = indexes.map(index => pair_in(truth, index))
  fits = narrow([Grammar { rules, lexicon: Lexicon() }], examples)
  expect fits.any(fit => fit.lexicon.all((part, letters) => truth.lexicon.get(part) == letters))
  expect fits.all(fit => examples.all(example => fit.translate(example.sentence) == example.words))
}

test "the readings are those that trying every meaning finds" (
  rules: Rules,
  spellings: [Spelling; 11],
  index: u8,
) {
  truth = muddled_grammar(rules, spellings)
  words = pair_in(truth, index).words
  expect Set.of(readings(truth, words))
    == Set.of(sample_sentences().filter(sentence => truth.translate(sentence) == words))
}

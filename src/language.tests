import ./rudeness { listed_pieces, rude_words_in }

fn from_seed(seed: u64) -> Language {
  var rng = random.new(seed)
  invent(edit rng)
}

test "a language says each of its sentences in a different way, and politely" (seed: u64) {
  language = from_seed(seed)
  said = language.vocabulary.sentences().map(sentence => language.say(sentence))
  expect Set.of(said).size == said.size
  for word in Set.of(said.flat_map(words => words)) {
    expect word.bytes.all(letter => letter is 'a'..='z')
    expect rude_words_in(word) == []
  }
}

test "a language has its ten words, and no stem hides another part" (seed: u64) {
  language = from_seed(seed)
  words = language.vocabulary
  expect Set.of(words.nouns).size == 4 and Set.of(words.adjectives).size == 2
  expect Set.of(words.verbs).size == 4 and words.verbs.count(verb => verb.takes_object) == 2

  lexicon = language.grammar.lexicon
  for stem, letters in lexicon {
    if stem is :ending(_) { continue }
    expect lexicon.all((part, other) => part == stem or not letters.contains(other))
  }
}

test "seeds give different languages, with every order and case, and never two agreements" {
  languages = List.filled_by(60, seed => from_seed(u64(seed)))
  rules = languages.map(language => language.grammar.rules)
  expect Set.of(languages.map(language => language.name)).size == 60
  expect Set.of(rules.map(each => each.order)).size == 6
  expect Set.of(rules.map(each => each.case)).size == 3
  expect rules.all(each => each.adjective_agreement == :bare or each.verb_agreement == :absent)
}

test is_usable {
  ["miro", "balo"], ["ki", "da"] => true
  ["miro", "daru"], ["ki", "da"] => false  // "da" is inside a stem.
  ["mir", "lemir"], ["ki", "da"] => false  // "mir" is inside another stem.
  ["mir", "dog"], ["ik", "ad"]   => false  // "dog" is English.
  ["mira", "balo"], ["pe", "da"] => false  // "mira" and "pe" are rude together.
}

test "no listed piece is let through, in a stem or where parts are joined" {
  piece = each(listed_pieces.words().list())
  expect not is_usable(["q{piece}q"], ["xx"])
  expect not is_usable(["q{piece[..1]}"], ["{piece[1..]}x"])
  expect not is_usable(["q{piece[..1]}"], ["{piece[2..]}x", "{piece[1..2]}"])
}

// Any other piece would give some seeds another language, and a club may have kept only the seed.
test "only the listed pieces are avoided" {
  expect rude_pieces.words().all(piece => listed_pieces.words().has(piece))
}

test "a language's name is never rude" {
  expect from_seed(184).name == "Zafurfo"  // Its first try is "Ganusni".
  for seed in 0..1000 { expect rude_words_in(from_seed(u64(seed)).name) == [] }
}

import ./rudeness { listed_pieces, rude_words_in }

fn from_seed(seed: u64, level: Level? = none) -> Language { invent(seed, level).language }

// Rules and vocabulary.

test "seeds give different languages, with every order and case, and never two agreements" {
  languages = List.filled_by(60, seed => from_seed(u64(seed)))
  rules = languages.map(language => language.grammar.rules)
  expect Set.of(languages.map(language => language.name)).size == 60
  expect Set.of(rules.map(each => each.order)).size == 6
  expect Set.of(rules.map(each => each.case)).size == 3
  expect rules.all(each => each.adjective_agreement == :bare or each.verb_agreement == :absent)
}

test "a graded language keeps to its level, and the seed chooses the rest" {
  level = each(Level.all)
  rules = List.filled_by(100, seed => from_seed(u64(seed), level).grammar.rules)
  found = [
    rules.map(one => "{one.order.name}"),
    rules.map(one => "{one.case.name}"),
    rules.map(one => "{one.marks_present}"),
    rules.map(one => "{one.adjective_agreement.name}/{one.verb_agreement != :absent}"),
  ].map(choices => Set.of(choices).keys().sorted().join(" "))

  expected: List<Text> = match level {
    :easy => ["sov svo vso", "accusative", "false", "bare/false"]
    :medium => [
      "osv ovs sov svo vos vso",
      "accusative nominative",
      "false true",
      "bare/true number/false number_and_case/false",
    ]
    :hard => [
      "osv ovs sov vos vso",
      "accusative ergative nominative",
      "false true",
      "number/true number_and_case/true",
    ]
  }

  expect found == expected
}

test "a language has its ten words, or eight at easy, and no stem hides another part" (
  seed: u64,
  level: Level?,
) {
  language = from_seed(seed, level)
  words = language.vocabulary
  expect Set.of(words.nouns).size == 4
  expect Set.of(words.adjectives).size == if level == :easy { 0 } else { 2 }
  expect Set.of(words.verbs).size == 4 and words.verbs.count(verb => verb.takes_object) == 2

  lexicon = language.grammar.lexicon
  for stem, letters in lexicon {
    if stem is :ending(_) { continue }
    expect lexicon.all((part, other) => part == stem or not letters.contains(other))
  }
}

// Spelling.

test "a language says each of its sentences in a different way, and politely" (
  seed: u64,
  level: Level?,
) {
  language = from_seed(seed, level)
  said = language.vocabulary.sentences().map(sentence => language.say(sentence))
  expect Set.of(said).size == said.size
  for word in Set.of(said.flat_map(words => words)) {
    expect word.bytes.all(letter => letter is 'a'..='z')
    expect rude_words_in(word) == []
  }
}

test is_usable {
  ["miro", "balo"], ["ki", "da"] => true
  ["miro", "daru"], ["ki", "da"] => false  // "da" is inside a stem.
  ["mir", "lemir"], ["ki", "da"] => false  // "mir" is inside another stem.
  ["mir", "dog"], ["ik", "ad"]   => false  // "dog" is English.
  ["mira", "balo"], ["pe", "da"] => false  // "mira" and "pe" are rude together.
}

test "no listed piece is let through, in a stem or where parts are joined" {
  piece = each(listed_pieces.words().list())
  expect not is_usable(["q{piece}q"], ["xx"])
  expect not is_usable(["q{piece[..1]}"], ["{piece[1..]}x"])
  expect not is_usable(["q{piece[..1]}"], ["{piece[2..]}x", "{piece[1..2]}"])
}

test "a language's name is never rude" {
  expect from_seed(184).name == "Zafurfo"  // Its first try is "Ganusni".
  for seed in 0..1000 { expect rude_words_in(from_seed(u64(seed)).name) == [] }
}

// A seed's four languages.

test "a seed's four languages share no name, and no stem's spelling" {
  for seed in 0..300 {
    languages = [from_seed(u64(seed))] + Level.all.map(level => from_seed(u64(seed), level))
    stems =
      languages.flat_map(one => stems_of(one.vocabulary).map(stem => one.grammar.lexicon[stem]))
    expect Set.of(stems).size == 10 + 8 + 10 + 10
    expect Set.of(languages.map(one => one.name)).size == 4
  }
}

test "a name that's taken is avoided, even if no stem is" {
  first = from_seed(12)
  namesake = Language { ..from_seed(13), name: first.name }
  expect not first.clashes_with(from_seed(13))
  expect invent_unlike(12, none, [namesake]).language.name != first.name
}

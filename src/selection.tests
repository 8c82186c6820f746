import ./language { Invention }

test "the tests use the whole language, and the examples are contrasts that settle them" (
  seed: u64,
  level: Level?,
) {
  var Invention { language: tongue, rng } = language.invent(seed, level)
  rules = tongue.grammar.rules
  pool = candidates(edit rng, tongue)
  tests = choose_tests(edit rng, tongue.grammar, pool)
  expect Set.of(tests).size == 6
  expect tests.map(test => rules.shapes(test.sentence).flat_map(shape => shape).size).is_sorted()
  expect Set.of(fairness.parts_of(rules, tests)) == Set.of(tongue.grammar.lexicon.keys())

  evidence =
    choose_examples(edit rng, rules, pool.filter(pair => not tests.has(pair)), tests, level)
  examples = evidence.examples
  expect tests.all(test => evidence.doubt(rules, test, level) is none and not examples.has(test))
  for at in 1..examples.size {
    expect examples[..at].any(
      earlier => contrast.changes(earlier.sentence, examples[at].sentence) <= 2
    )
  }
}

test "a minimal pair is still found when no example has its partner in the pool" {
  var Invention { language: tongue, rng } = language.invent(12, :easy)
  rules = tongue.grammar.rules
  sentences = candidates(edit rng, tongue)
  tests = choose_tests(edit rng, tongue.grammar, sentences)

  // Only sentences that are unlikely to be chosen come both ways round.
  pool = sentences.filter(pair => {
    if tests.has(pair) { return false }
    subject = pair.sentence.subject
    object = pair.sentence.object else return true
    Int(subject.noun) < Int(object.noun)
      or (subject.is_plural and object.is_plural and pair.sentence.tense == :present)
  })

  examples = introduce_parts(rules, pool, tests, :easy)
  expect clues.find_minimal_pair(examples, :case) == (examples.size - 2, examples.size - 1)
}

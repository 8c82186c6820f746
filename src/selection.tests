test "the tests use the whole language, and the examples are contrasts that settle them" (
  seed: u64,
) {
  var (tongue, rng) = language.invent(seed, none)
  rules = tongue.grammar.rules
  pool = candidates(edit rng, tongue)
  tests = choose_tests(edit rng, tongue.grammar, pool)
  expect Set.of(tests).size == 6
  expect tests.map(test => rules.shapes(test.sentence).flat_map(shape => shape).size).is_sorted()
  expect Set.of(fairness.parts_of(rules, tests)) == Set.of(tongue.grammar.lexicon.keys())

  evidence = choose_examples(edit rng, rules, pool.filter(pair => not tests.has(pair)), tests)
  examples = evidence.examples
  expect tests.all(test => evidence.doubt(rules, test) is none and not examples.has(test))
  for at in 1..examples.size {
    expect examples[..at].any(
      earlier => contrast.changes(earlier.sentence, examples[at].sentence) <= 2
    )
  }
}

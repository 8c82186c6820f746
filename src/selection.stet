// Chooses a puzzle's tests, and examples that settle them. These choices only make a puzzle better
// or worse. Whether a test may be posed is decided in fairness.stet.
import random { Rng }
import ./clues
import ./contrast { easy_changes }
import ./fairness { Evidence }
import ./grammar { Grammar, Rules, Shape }
import ./language { Language }
import ./levels { Level }
import ./sentence { Sentence }
import ./solver { Pair }

const test_count = 6
const intransitive_test_count = 2

// Contrasts are scored against a sample of the rivals, since there can be thousands.
const rival_sample_size = 24

// Returns the sentences that a puzzle may use, in a random order.
pub fn candidates(edit rng: Rng, tongue: Language) -> List<Pair> {
  claim solver.is_grammatical(tongue.grammar, result)

  var sentences = tongue.vocabulary.natural_sentences()
  rng.shuffle(edit sentences)
  sentences.map(sentence => Pair { sentence, words: tongue.say(sentence) })
}

fn part_count(rules: Rules, pair: Pair) -> Int {
  rules.shapes(pair.sentence).sum(shape => shape.size)
}

// No test is an easy contrast with another.
fn is_varied(tests: [Pair]) -> Bool {
  claim if result { tests.all_distinct(test => test.sentence) }

  for at, test in tests {
    for other_at, other in tests {
      if at != other_at and contrast.changes(test.sentence, other.sentence) <= easy_changes {
        return false
      }
    }
  }

  true
}

// Returns varied tests that together use the whole language, with the shortest first.
pub fn choose_tests(edit rng: Rng, truth: Grammar, pool: [Pair]) -> List<Pair> {
  claim every test in result { pool.has(test) }
  claim result.all_distinct(test => test.sentence)

  intransitive = pool.filter(pair => pair.sentence.object is none)
  transitive = pool.filter(pair => pair.sentence.object is not none)
  loop {
    var tests = rng.sample(intransitive, intransitive_test_count)
    tests.append(rng.sample(transitive, test_count - intransitive_test_count))
    has_plain_tests =
      tests.count(test => test.words.size == if test.sentence.object is none { 2 } else { 3 }) >= 2
    if is_varied(tests)
        and has_plain_tests
        and fairness.parts_of(truth.rules, tests).size == truth.lexicon.size {
      return tests.sorted_by(test => part_count(truth.rules, test))
    }
  }
}

// Counts the tests that could be answered by copying whole words from the examples.
fn giveaways(tests: [Pair], examples: [Pair], extra: Pair) -> Int {
  tests.count(test => {
    test.words.all(
      word => extra.words.has(word) or examples.any(example => example.words.has(word))
    )
  })
}

// Counts the times that the examples have already used this sentence's subject and verb.
fn repetitions(examples: [Pair], extra: Sentence) -> Int {
  examples.count(example => example.sentence.subject.noun == extra.subject.noun)
    + examples.count(example => example.sentence.verb == extra.verb)
}

// Returns the most useful sentence that's an easy contrast with one of the examples, or failing
// that, the nearest that's of any use.
fn best_contrast(pool: [Pair], tests: [Pair], examples: [Pair], gain: fn(Pair) -> Int) -> Pair? {
  claim if result is some(best) { pool.has(best) }

  distances = pool.map(pair => {
    examples.map(example => contrast.changes(example.sentence, pair.sentence)).min() else 0
  })

  for reach in easy_changes..=max(distances.max() else 0, easy_changes) {
    var scored = List<(Pair, [Int; 4])>()
    for at, pair in pool {
      if max(distances[at], easy_changes) != reach { continue }
      gained = gain(pair)
      if gained <= 0 { continue }

      // The lowest rank wins, and its earlier numbers matter more.
      rank = [
        giveaways(tests, examples, pair),
        -gained,
        distances[at],
        repetitions(examples, pair.sentence),
      ]
      scored.push((pair, rank))
    }

    if scored.min_by(((_, rank)) => rank) is some((best, _)) { return best }
  }

  none
}

// Starts from the plainest sentence with an object, and adds contrasts until every part of the
// tests has been shown, and every clue that they call for has been given.
fn introduce_parts(rules: Rules, pool: [Pair], tests: [Pair], level: Level?) -> List<Pair> {
  claim every example in result { pool.has(example) }

  opener = pool
      .filter(pair => pair.sentence.object is not none)
      .min_by(pair => (part_count(rules, pair), pair.sentence.tense != :present))
    else panic("there are more sentences than tests")

  needed = fairness.parts_of(rules, tests)
  needed_clues = Set.of(tests.flat_map(test => clues.needed(level, rules, test.sentence))).keys()
  var examples: List<Pair> = [opener]
  loop {
    shown = fairness.word_shapes(rules, examples)
    wanted = needed.filter(part => fairness.missing_sightings(part, shown) > 0)
    wanted_clues = needed_clues.filter(clue => not clue.is_given(rules, examples))
    if wanted.is_empty() and wanted_clues.is_empty() { return examples }

    missing = wanted.sum(part => fairness.missing_sightings(part, shown))
    next = best_contrast(pool, tests, examples, pair => {
      after: List<Shape> = shown + rules.shapes(pair.sentence)
      missing
        - wanted.sum(part => fairness.missing_sightings(part, after))
        + wanted_clues.count(clue => clue.is_given(rules, copy examples + [copy pair]))
    })
      else best_contrast(pool, tests, examples, pair => {
        // Every sentence that would complete a minimal pair is a test, so this starts another pair.
        wanted_clues.count(clue => pool.any(partner => clue.is_given(rules, [copy pair, partner])))
      })

    examples.push(next else return examples)
  }
}

// Adds contrasts until all the grammars that fit agree on the tests, or no sentence would help.
// `pool` has the sentences that may be examples, so it mustn't have any test.
pub fn choose_examples(
  edit rng: Rng,
  rules: Rules,
  pool: [Pair],
  tests: [Pair],
  level: Level?,
) -> Evidence {
  claim every example in result.examples { pool.has(example) }

  var evidence = Evidence(introduce_parts(rules, pool, tests, level))
  loop {
    dissenters =
      evidence.rivals.filter(rival => tests.any(test => solver.dissent(rival, test) is not none))
    if dissenters.is_empty() { return evidence }

    sample = rng.sample(dissenters, rival_sample_size)
    next = best_contrast(pool, tests, evidence.examples, pair => {
      sample.count(rival => rival.translate(pair.sentence) != pair.words)
    })

    evidence.add(next else return evidence)
  }
}

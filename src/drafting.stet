// Makes a seed's puzzle. Under a limit on examples, it makes several drafts and picks the best.
import ./language { Invention }
import ./levels { Level }
import ./pruning
import ./puzzle { Puzzle }
import ./selection

// So few examples were allowed that every test had to be withheld.
pub data NoFairTest { fewest_examples: Size }

fn is_within(draft: Puzzle, max_examples: Size?) -> Bool {
  max_examples is not some(limit) or draft.examples.size <= limit
}

// Returns the position of the draft to hand out, or none if they all have too many examples.
fn find_best(drafts: [Puzzle], max_examples: Size?) -> Int? {
  claim if result is some(at) {
    0 <= at < drafts.size and is_within(drafts[at], max_examples)
  }

  // No draft that's within the limit poses more tests, so raising the limit can't cost one.
  claim every draft in drafts {
    if is_within(draft, max_examples) {
      result is some(at) and draft.tests().size <= drafts[at].tests().size
    }
  }

  best = try drafts.find_max_by(draft => (is_within(draft, max_examples), draft.tests().size))
  if is_within(drafts[best], max_examples) { best } else { none }
}

// This and the drawing use no ports, so nothing but these arguments can affect the pages.
pub fn make_puzzle(seed: u64, max_examples: Size? = none, level: Level? = none) -> Puzzle
    uses nothing {
  claim if succeeds {
    result.seed == seed and result.level == level and not result.tests().is_empty()
  }

  claim if succeeds and max_examples is some(limit) { result.examples.size <= limit }
  claim if succeeds {
    pruning.has_no_padding(result) and result.own_question is none
  }

  // The language is the seed's for this level, whatever the limit.
  claim if succeeds {
    identical(result.language, language.invent(seed, level).language)
  }

  var Invention { language: tongue, rng } = language.invent(seed, level)
  rules = tongue.grammar.rules
  var pool = selection.candidates(edit rng, tongue)
  tests = selection.choose_tests(edit rng, tongue.grammar, pool)
  pool.retain(pair => not tests.has(pair))

  // The first draft is the full puzzle, and each of the others gives up on teaching one more test.
  var drafts = List<Puzzle>()
  for count in reverse 1..tests.size + 1 {
    invariant every draft in drafts {
      draft.seed == seed
        and draft.level == level
        and not draft.tests().is_empty()
        and pruning.has_no_padding(draft)
        and draft.own_question is none
    }

    chosen = selection.choose_examples(edit rng, rules, pool, tests[..count], level)
    examples = pruning.just_enough(rules, chosen, tests[..count], level)
    draft = puzzle.pose(seed, tongue, examples, tests, level, is_shortened: count < tests.size)
    if draft.tests().is_empty() { continue }
    if not draft.is_shortened and is_within(draft, max_examples) { return draft }
    drafts.push(draft)
  }

  if find_best(drafts, max_examples) is some(at) { return drafts[at] }

  sizes = drafts.map(draft => draft.examples.size)
  fail NoFairTest { fewest_examples: sizes.min() else panic("enough contrasts settle some test") }
}

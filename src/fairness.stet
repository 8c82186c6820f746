// Decides whether a test is fair to pose, given the examples.
part proofs/fairness

import ./clues { Clue }
import ./grammar { Grammar, Part, Rules, Shape, is_stem_of, says }
import ./levels { Level }
import ./sentence { Sentence }
import ./solver { Dissent, Pair, fits, has_grammar, is_covered, is_inferred, is_shown, reads_as }

// Why a test has to be withheld.
pub type Doubt = too_little_shown(Part) | disputed(Dissent) | missing(Clue)

// Some word of one of these sentences has this part, and begins with this stem.
spec fn is_shown_on(rules: Rules, pairs: [Pair], part: Part, stem: Part) -> Bool {
  any pair in pairs {
    any shape in rules.shapes(pair.sentence) { shape.has(part) and shape[0] == stem }
  }
}

// The examples show this part, and if it's an ending, they show it on two different stems.
pub spec fn stands_out(rules: Rules, examples: [Pair], part: Part) -> Bool {
  if part is not :ending(_) { return is_shown(rules, examples, part) }
  any stem: Part {
    any other: Part {
      stem != other
        and is_shown_on(rules, examples, part, stem)
        and is_shown_on(rules, examples, part, other)
    }
  }
}

// Every stem and ending of the answer stands out in the examples.
pub spec fn is_taught(rules: Rules, examples: [Pair], answer: Pair) -> Bool {
  every shape in rules.shapes(answer.sentence) {
    every part in shape { stands_out(rules, examples, part) }
  }
}

// Every grammar that fits the examples translates the test's English as the key does.
pub spec fn is_settled(examples: [Pair], answer: Pair) -> Bool {
  every rival: Grammar {
    if fits(rival, examples) { says(rival, answer.sentence, answer.words) }
  }
}

// No grammar that fits the examples reads the test's words as anything but the key's English.
pub spec fn has_one_reading(examples: [Pair], answer: Pair) -> Bool {
  every rival: Grammar {
    every meaning: Sentence {
      if fits(rival, examples) and reads_as(rival, examples, answer.words, meaning) {
        meaning == answer.sentence
      }
    }
  }
}

// The examples give every clue that the test calls for at this level.
pub spec fn needs_no_guess(rules: Rules, examples: [Pair], answer: Pair, level: Level?) -> Bool {
  every clue: Clue {
    if clue.is_needed(level, rules, answer.sentence) { clue.is_in(rules, examples) }
  }
}

// A test may be posed just if this holds. `rules` are the true ones.
pub spec fn is_fair(rules: Rules, examples: [Pair], answer: Pair, level: Level?) -> Bool {
  is_covered(rules, examples, answer.sentence)
    and is_taught(rules, examples, answer)
    and is_settled(examples, answer)
    and has_one_reading(examples, answer)
    and needs_no_guess(rules, examples, answer, level)
}

// The rival differs from the key as the key would say that it does.
spec fn disputes(rival: Grammar, examples: [Pair], answer: Pair, how: Dissent) -> Bool {
  match how {
    :cannot_say => any shape in rival.rules.shapes(answer.sentence) {
      any part in shape {
        part is :ending(_) and not is_shown(rival.rules, examples, part)
      }
    }
    :says(words) => says(rival, answer.sentence, words) and words != answer.words
    :reads(other) => reads_as(rival, examples, answer.words, other) and other != answer.sentence
  }
}

// The doubt is a true statement about this test and these examples.
pub spec fn is_true_of(
  doubt: Doubt,
  rules: Rules,
  examples: [Pair],
  answer: Pair,
  level: Level?,
) -> Bool {
  match doubt {
    :too_little_shown(part) =>
      is_shown(rules, [answer], part) and not stands_out(rules, examples, part)
    :disputed(how) => any rival: Grammar {
      fits(rival, examples) and disputes(rival, examples, answer, how)
    }

    // This is only the reason if an ungraded puzzle would have none.
    :missing(clue) => clue.is_needed(level, rules, answer.sentence)
      and not clue.is_in(rules, examples)
      and is_fair(rules, examples, answer, none)
  }
}

// Returns the different words of these sentences, each as its parts.
pub fn word_shapes(rules: Rules, pairs: [Pair]) -> List<Shape> {
  claim every shape in result {
    any pair in pairs { rules.shapes(pair.sentence).has(shape) }
  }

  claim every pair in pairs {
    every shape in rules.shapes(pair.sentence) { result.has(shape) }
  }

  var shapes = List<Shape>()
  for pair in pairs {
    for shape in rules.shapes(pair.sentence) { shapes.push_unique(shape) }
  }

  shapes
}

// Returns the stems and endings that these sentences use.
pub fn parts_of(rules: Rules, pairs: [Pair]) -> List<Part> {
  Set.of(word_shapes(rules, pairs).flat_map(shape => shape)).keys()
}

// Returns how many more sightings a beginner needs of this part, having seen the words in `shown`.
// A stem has to be seen once. An ending has to be seen on two stems, or it wouldn't stand out.
pub fn missing_sightings(part: Part, shown: [Shape]) -> Int {
  claim (result <= 0) == any shape in shown {
    shape.has(part)
      and (part is not :ending(_)
        or any other in shown { other.has(part) and other[0] != shape[0] })
  }

  first = shown.first_where(shape => shape.has(part))
    else return if part is :ending(_) { 2 } else { 1 }

  is_enough = part is not :ending(_) or shown.any(shape => shape.has(part) and shape[0] != first[0])
  if is_enough { 0 } else { 1 }
}

// Returns a part of the answer that the examples don't show enough of.
pub fn unshown_part(rules: Rules, examples: [Pair], answer: Pair) -> Part? {
  claim if result is none {
    is_covered(rules, examples, answer.sentence) and is_taught(rules, examples, answer)
  }

  claim if result is some(part) {
    is_shown(rules, [answer], part) and not stands_out(rules, examples, part)
  }

  shown = word_shapes(rules, examples)
  for shape in rules.shapes(answer.sentence) {
    for part in shape {
      if missing_sightings(part, shown) > 0 { return part }
    }
  }

  none
}

// Holds the examples together with all that can be worked out from them.
pub type Evidence { pub readonly examples: List<Pair>, pub readonly rivals: List<Grammar> }
  // No grammar that fits is overlooked.
  claim every truth: Grammar {
    if fits(truth, @examples) { has_grammar(@rivals, truth) }
  }

  // And no rival is made up.
  claim every rival in @rivals { is_inferred(rival, @examples) }

pub fn Evidence.new(take examples: List<Pair>) -> Evidence {
  claim result.examples == old examples

  rivals = solver.fitting_grammars(examples)
  Evidence { examples, rivals }
}

pub fn Evidence.add(edit self, example: Pair) {
  claim @examples == old @examples + [example]

  @rivals = solver.narrow(@rivals, [example])
  prove every fit in @rivals { is_inferred(fit, @examples + [example]) } by {
    if (old @rivals).first_where(each => solver.refines(fit, each, [example])) is some(start) {
      solver.inference_is_kept(fit, start, @examples, example)
    }
  }

  @examples.push(example)
}

// Returns none if the test is fair. `rules` are the true ones.
pub fn Evidence.doubt(self, rules: Rules, answer: Pair, level: Level? = none) -> Doubt? {
  claim (result is none) == is_fair(rules, @examples, answer, level)
  claim if result is some(doubt) { is_true_of(doubt, rules, @examples, answer, level) }

  if unshown_part(rules, @examples, answer) is some(part) { return :too_little_shown(part) }
  if solver.first_dissent(@rivals, answer) is some(how) {
    prove is_true_of(:disputed(how), rules, @examples, answer, level)
        and not is_fair(rules, @examples, answer, level) by {
      if @rivals.first_where(each => solver.dissents(each, answer, how)) is some(rival) {
        dissent_is_a_dispute(rules, rival, @examples, answer, how)
      }
    }

    return :disputed(how)
  }

  prove every truth: Grammar {
    every meaning: Sentence {
      if fits(truth, @examples) and reads_as(truth, @examples, answer.words, meaning) {
        meaning == answer.sentence
      }
    }
  } by {
    if @rivals.first_where(
      each => each.rules == truth.rules and solver.extends(truth.lexicon, each.lexicon)
    ) is some(rival) {
      solver.reading_is_shared(truth, rival, @examples, answer.words, meaning)
    }
  }

  :missing(try clues.first_missing(level, rules, @examples, answer.sentence))
}

// Works out what a set of examples leaves open. It sees only what the sheet shows, which is whole
// words and their English, so it has to find the rules, the stems and the endings for itself.
part proofs/solver

import ./grammar { Grammar, Lexicon, Part, Rules, Shape, is_stem_of, says, spells }
import ./rude_list
import ./sentence { Sentence, Vocabulary, is_well_formed }

// A sentence in both languages.
pub data Pair { sentence: Sentence, words: List<Text> }

// Says that these parts, joined in order, spell this word.
data Equation { parts: Shape, word: Text }

// `full` spells all of `partial`'s parts as that does.
pub spec fn extends(full: Lexicon, partial: Lexicon) -> Bool {
  every part, letters in partial { full.get(part) == letters }
}

spec fn has_lexicon(lexicons: [Lexicon], truth: Lexicon) -> Bool {
  any lexicon in lexicons { extends(truth, lexicon) }
}

// One of `grammars` is `truth`, apart from lacking some of its parts.
pub spec fn has_grammar(grammars: [Grammar], truth: Grammar) -> Bool {
  any each in grammars {
    each.rules == truth.rules and extends(truth.lexicon, each.lexicon)
  }
}

pub spec fn fits(truth: Grammar, examples: [Pair]) -> Bool {
  every example in examples { says(truth, example.sentence, example.words) }
}

// Each of these sentences is well formed, and its words are the grammar's.
pub spec fn is_grammatical(truth: Grammar, pairs: [Pair]) -> Bool {
  fits(truth, pairs) and every pair in pairs { is_well_formed(pair.sentence) }
}

// Some word of one of these sentences has this part.
pub spec fn is_shown(rules: Rules, pairs: [Pair], part: Part) -> Bool {
  any pair in pairs {
    any shape in rules.shapes(pair.sentence) { shape.has(part) }
  }
}

// Every stem and ending of the sentence is in the examples.
pub spec fn is_covered(rules: Rules, examples: [Pair], sentence: Sentence) -> Bool {
  every shape in rules.shapes(sentence) {
    every part in shape { is_shown(rules, examples, part) }
  }
}

// The grammar can read these words as this meaning, using only parts that the examples show.
pub spec fn reads_as(reader: Grammar, examples: [Pair], words: [Text], meaning: Sentence) -> Bool {
  is_well_formed(meaning)
    and says(reader, meaning, words)
    and is_covered(reader.rules, examples, meaning)
}

// The grammar fits the examples, and spells nothing that they don't show.
pub spec fn is_inferred(rival: Grammar, examples: [Pair]) -> Bool {
  fits(rival, examples) and every part, _ in rival.lexicon { is_shown(rival.rules, examples, part) }
}

// `fit` is `start` with just the parts added that it needs to fit these examples.
pub spec fn refines(fit: Grammar, start: Grammar, examples: [Pair]) -> Bool {
  fit.rules == start.rules
    and extends(fit.lexicon, start.lexicon)
    and fits(fit, examples)
    and every part, _ in fit.lexicon {
      start.lexicon.has(part) or is_shown(start.rules, examples, part)
    }
}

// `full` is `partial` with just the parts added that it needs to spell this word.
spec fn completes(full: Lexicon, partial: Lexicon, parts: [Part], word: [u8]) -> Bool {
  extends(full, partial)
    and spells(full, parts, word)
    and every part, _ in full { partial.has(part) or parts.has(part) }
}

spec fn solves(truth: Lexicon, equations: [Equation]) -> Bool {
  every equation in equations { spells(truth, equation.parts, equation.word) }
}

// Adds to `found` every way to extend `lexicon` so that `parts` spell `letters`. A part has at
// least one letter.
fn add_splits(edit found: List<Lexicon>, take lexicon: Lexicon, parts: [Part], letters: Str) {
  claim (old found).is_prefix_of(found)
  claim every truth: Lexicon {
    if extends(truth, old lexicon) and spells(truth, parts, letters) { has_lexicon(found, truth) }
  }

  claim every at in (old found).size..found.size {
    completes(found[at], old lexicon, parts, letters)
  }

  part = parts.first() else {
    if letters.is_empty() { found.push(lexicon) }
    return
  }

  if lexicon.get(part) is some(known) {
    rest = letters.strip_prefix(known) else return
    add_splits(edit found, lexicon, parts[1..], rest)
    return
  }

  // The last part has to take all the letters that are left.
  if parts.size == 1 {
    if letters.is_empty() { return }
    lexicon[part] = letters
    found.push(lexicon)
    return
  }

  for size in 1..letters.size {
    invariant every truth: Lexicon {
      if extends(truth, lexicon) and spells(truth, parts, letters) and truth[part].size < size {
        has_lexicon(found, truth)
      }
    }

    invariant every at in (old found).size..found.size {
      completes(found[at], lexicon, parts, letters)
    }

    var guess = copy lexicon
    guess[part] = letters[..size]
    add_splits(edit found, guess, parts[1..], letters[size..])
  }
}

// Returns every way to extend one of the lexicons so that it solves the equation.
fn solutions(take lexicons: List<Lexicon>, equation: Equation) -> List<Lexicon> {
  claim every truth: Lexicon {
    if has_lexicon(old lexicons, truth) and spells(truth, equation.parts, equation.word) {
      has_lexicon(result, truth)
    }
  }

  claim every full in result {
    any partial in old lexicons { completes(full, partial, equation.parts, equation.word) }
  }

  var found = List<Lexicon>()
  for lexicon in take lexicons {
    add_splits(edit found, lexicon, equation.parts, equation.word)
  }

  found
}

// Returns none if the rules would give some example another number of words.
fn equations(rules: Rules, examples: [Pair]) -> List<Equation>? {
  claim every truth: Grammar {
    if truth.rules == rules and fits(truth, examples) {
      result is some(all) and solves(truth.lexicon, all)
    }
  }

  claim if result is some(all) {
    every fit: Grammar {
      if fit.rules == rules and solves(fit.lexicon, all) { fits(fit, examples) }
    }
  }

  claim if result is some(all) {
    every equation in all {
      every part in equation.parts { is_shown(rules, examples, part) }
    }
  }

  var all = List<Equation>()
  for example in examples {
    shapes = rules.shapes(example.sentence)
    if shapes.size != example.words.size { return none }
    for at, parts in shapes { all.push(Equation { parts, word: example.words[at] }) }
  }

  all
}

// Returns every extension of the grammar's lexicon that fits the examples too.
fn fitting_lexicons(start: Grammar, examples: [Pair]) -> List<Lexicon> {
  claim every truth: Grammar {
    if truth.rules == start.rules
        and extends(truth.lexicon, start.lexicon)
        and fits(truth, examples) {
      has_lexicon(result, truth.lexicon)
    }
  }

  claim every lexicon in result {
    refines(Grammar { rules: start.rules, lexicon }, start, examples)
  }

  var unsolved = equations(start.rules, examples) else return []
  spec all = unsolved

  var lexicons: List<Lexicon> = [start.lexicon]
  while lexicons.first() is some(known) {
    invariant every truth: Grammar {
      if truth.rules == start.rules
          and extends(truth.lexicon, start.lexicon)
          and fits(truth, examples) {
        has_lexicon(lexicons, truth.lexicon) and solves(truth.lexicon, unsolved)
      }
    }

    invariant every equation in unsolved { all.has(equation) }
    invariant every lexicon in lexicons {
      extends(lexicon, start.lexicon) and every part, _ in lexicon {
        start.lexicon.has(part) or is_shown(start.rules, examples, part)
      }
    }

    invariant every lexicon in lexicons {
      every equation in all {
        unsolved.has(equation) or spells(lexicon, equation.parts, equation.word)
      }
    }

    // Every guess is put off for as long as possible, or a wrong one would multiply before it's
    // found out. The lexicons all have the same parts, so the first stands for the rest.
    next =
      unsolved.find_min_by(equation => equation.parts.count(part => not known.has(part))) else break
    equation = unsolved.swap_remove(next)
    spec before = lexicons
    lexicons = solutions(lexicons, equation)
    prove every lexicon in lexicons {
      every other in all {
        unsolved.has(other) or spells(lexicon, other.parts, other.word)
      }
    } by {
      if before.first_where(each => completes(lexicon, each, equation.parts, equation.word))
          is some(partial) {
        if spells(partial, other.parts, other.word) {
          spelling_is_kept(lexicon, partial, other.parts, other.word)
        }
      }
    }
  }

  lexicons
}

// Returns what remains of these grammars once they have to fit more examples.
pub fn narrow(grammars: [Grammar], examples: [Pair]) -> List<Grammar> {
  claim every truth: Grammar {
    if has_grammar(grammars, truth) and fits(truth, examples) { has_grammar(result, truth) }
  }

  claim every fit in result {
    any start in grammars { refines(fit, start, examples) }
  }

  var fitting = List<Grammar>()
  for start in grammars {
    for lexicon in fitting_lexicons(start, examples) {
      fitting.push(Grammar { rules: start.rules, lexicon })
    }
  }

  fitting
}

// Returns every grammar in the repertoire that fits the examples.
pub fn fitting_grammars(examples: [Pair]) -> List<Grammar> {
  claim every truth: Grammar {
    if fits(truth, examples) { has_grammar(result, truth) }
  }

  claim every fit in result { is_inferred(fit, examples) }

  narrow(grammar.repertoire().map(rules => Grammar { rules, lexicon: Lexicon() }), examples)
}

// Returns the stems that one of these words begins with.
fn possible_stems(lexicon: Lexicon, words: [Text]) -> Vocabulary {
  claim every part, letters in lexicon {
    if words.any(word => word.starts_with(letters)) {
      match part {
        :noun(noun) => result.nouns.has(noun)
        :verb(verb) => result.verbs.has(verb)
        :adjective(adjective) => result.adjectives.has(adjective)
        :ending(_) => true
      }
    }
  }

  var possible = Vocabulary { nouns: [], verbs: [], adjectives: [] }
  for part, letters in lexicon {
    if not words.any(word => word.starts_with(letters)) { continue }
    match part {
      :noun(noun) => possible.nouns.push(noun)
      :verb(verb) => possible.verbs.push(verb)
      :adjective(adjective) => possible.adjectives.push(adjective)
      :ending(_) => {}
    }
  }

  possible
}

fn is_said_as(speaker: Grammar, sentence: Sentence, words: List<Text>) -> Bool {
  claim result == says(speaker, sentence, words)

  speaker.translate(sentence) == words
}

// Returns every meaning that the grammar would say with these words.
pub fn readings(reader: Grammar, words: List<Text>) -> List<Sentence> {
  claim every sentence in result { is_well_formed(sentence) and says(reader, sentence, words) }
  claim every sentence: Sentence {
    if is_well_formed(sentence) and says(reader, sentence, words) { result.has(sentence) }
  }

  possible = possible_stems(reader.lexicon, words)
  prove every sentence: Sentence {
    if says(reader, sentence, words) { possible.has_words_of(sentence) }
  } by {
    stem_begins_a_word(reader, sentence, words, :verb(sentence.verb))
    stem_begins_a_word(reader, sentence, words, :noun(sentence.subject.noun))
    if sentence.subject.adjective is some(adjective) {
      stem_begins_a_word(reader, sentence, words, :adjective(adjective))
    }

    if sentence.object is some(object) {
      stem_begins_a_word(reader, sentence, words, :noun(object.noun))
      if object.adjective is some(adjective) {
        stem_begins_a_word(reader, sentence, words, :adjective(adjective))
      }
    }
  }

  possible.sentences().filter(sentence => is_said_as(reader, sentence, words))
}

// How a grammar that fits the examples can differ from the key.
pub type Dissent =
  | cannot_say        // It needs a part that no example shows.
  | says(List<Text>)  // It puts the English into these other words.
  | reads(Sentence)   // It could also read the words this way.

// A rival may cut words in other places, and so spell a rude one that the language never would.
pub fn Dissent.is_rude(self) -> Bool {
  self is :says(words) and words.any(word => rude_list.is_rude(word))
}

// The grammar translates the test as the key does, in both directions.
pub spec fn agrees(rival: Grammar, answer: Pair) -> Bool {
  says(rival, answer.sentence, answer.words) and every meaning: Sentence {
    if is_well_formed(meaning) and says(rival, meaning, answer.words) { meaning == answer.sentence }
  }
}

// The grammar differs from the key in this way.
pub spec fn dissents(rival: Grammar, answer: Pair, how: Dissent) -> Bool {
  match how {
    :cannot_say => any shape in rival.rules.shapes(answer.sentence) {
      any part in shape { not rival.lexicon.has(part) }
    }
    :says(words) => says(rival, answer.sentence, words) and words != answer.words
    :reads(other) =>
      is_well_formed(other) and says(rival, other, answer.words) and other != answer.sentence
  }
}

// Returns none if the grammar translates the test as the key does, in both directions.
pub fn dissent(rival: Grammar, answer: Pair) -> Dissent? {
  claim if result is none { agrees(rival, answer) }
  claim if result is some(how) { dissents(rival, answer, how) }

  words = rival.translate(answer.sentence) else return :cannot_say
  if words != answer.words { return :says(words) }
  other = try readings(rival, words).first_where(reading => reading != answer.sentence)
  :reads(other)
}

// Returns none if all of the grammars agree with the key. A rude dissent is the last resort, since
// the key can't quote it.
pub fn first_dissent(rivals: [Grammar], answer: Pair) -> Dissent? {
  claim if result is some(how) {
    any rival in rivals { dissents(rival, answer, how) }
  }

  claim if result is none {
    every rival in rivals { agrees(rival, answer) }
  }

  claim if result is none {
    every truth: Grammar {
      if has_grammar(rivals, truth) { says(truth, answer.sentence, answer.words) }
    }
  }

  var last_resort: Dissent? = none
  for rival in rivals {
    found = dissent(rival, answer) else continue
    if not found.is_rude() { return found }
    last_resort = found
  }

  if last_resort is not none { return last_resort }

  prove every truth: Grammar {
    if has_grammar(rivals, truth) { says(truth, answer.sentence, answer.words) }
  } by {
    if rivals.first_where(
      each => each.rules == truth.rules and extends(truth.lexicon, each.lexicon)
    ) is some(rival) {
      saying_is_kept(truth, rival, answer)
    }
  }

  none
}

// The lemmas that the proofs in solver.stet use.
part of solver

// Spelling more parts changes no word that a lexicon could already spell.
proof fn spelling_is_kept(full: Lexicon, partial: Lexicon, parts: [Part], word: [u8]) {
  require extends(full, partial), spells(partial, parts, word)
  claim spells(full, parts, word)
}

// Nor does it change anything that a grammar could already say.
proof fn saying_is_kept(full: Grammar, partial: Grammar, answer: Pair) {
  require full.rules == partial.rules, extends(full.lexicon, partial.lexicon)
  require says(partial, answer.sentence, answer.words)
  claim says(full, answer.sentence, answer.words)

  shapes = partial.rules.shapes(answer.sentence)
  prove every at in 0..shapes.size { spells(full.lexicon, shapes[at], answer.words[at]) }
}

// A grammar that's refined to fit one more example is inferred from all of them.
pub proof fn inference_is_kept(fit: Grammar, start: Grammar, examples: [Pair], extra: Pair) {
  require is_inferred(start, examples), refines(fit, start, [extra])
  claim is_inferred(fit, examples + [extra])

  prove every example in examples { says(fit, example.sentence, example.words) } by {
    saying_is_kept(fit, start, example)
  }
}

proof fn spelling_is_shared(full: Lexicon, partial: Lexicon, parts: [Part], word: [u8]) {
  require extends(full, partial),
    spells(full, parts, word),
    every part in parts { partial.has(part) }
  claim spells(partial, parts, word)
}

// A grammar that fits the examples spells all that they show.
pub proof fn shown_is_spelled(rival: Grammar, examples: [Pair], part: Part) {
  require fits(rival, examples), is_shown(rival.rules, examples, part)
  claim rival.lexicon.has(part)
}

// A reading uses only what the examples show, so the parts that `partial` lacks don't matter to it.
pub proof fn reading_is_shared(
  full: Grammar,
  partial: Grammar,
  examples: [Pair],
  words: [Text],
  meaning: Sentence,
) {
  require full.rules == partial.rules, extends(full.lexicon, partial.lexicon)
  require fits(partial, examples), reads_as(full, examples, words, meaning)
  claim says(partial, meaning, words)

  shapes = partial.rules.shapes(meaning)
  prove every at in 0..shapes.size { spells(partial.lexicon, shapes[at], words[at]) } by {
    spelling_is_shared(full.lexicon, partial.lexicon, shapes[at], words[at])
  }
}

proof fn stem_begins_a_word(reader: Grammar, sentence: Sentence, words: [Text], stem: Part) {
  require says(reader, sentence, words), is_stem_of(stem, sentence)
  claim reader.lexicon.get(stem) is some(letters) and words.any(word => word.starts_with(letters))
}

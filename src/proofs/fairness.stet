// The lemmas that the proofs in fairness.stet use.
part of fairness

// Which stems a sentence has doesn't depend on the rules.
proof fn stem_is_shown_by_any_rules(rules: Rules, others: Rules, pairs: [Pair], stem: Part) {
  require stem is not :ending(_), is_shown(rules, pairs, stem)
  claim is_shown(others, pairs, stem)
}

// The dissent of a grammar that was inferred from the examples makes a test unfair.
proof fn dissent_is_a_dispute(
  rules: Rules,
  rival: Grammar,
  examples: [Pair],
  answer: Pair,
  how: Dissent,
) {
  require is_inferred(rival, examples), solver.dissents(rival, answer, how)
  require is_covered(rules, examples, answer.sentence)
  claim disputes(rival, examples, answer, how)
  claim not (is_settled(examples, answer) and has_one_reading(examples, answer))

  match how {
    :cannot_say => prove every shape in rival.rules.shapes(answer.sentence) {
      every part in shape {
        rival.lexicon.has(part)
          or (part is :ending(_) and not is_shown(rival.rules, examples, part))
      }
    } by {
      if part is not :ending(_) {
        prove is_stem_of(part, answer.sentence)
        stem_is_shown_by_any_rules(rules, rival.rules, examples, part)
      }

      if is_shown(rival.rules, examples, part) { solver.shown_is_spelled(rival, examples, part) }
    }
    :says(words) => if says(rival, answer.sentence, answer.words) {
      grammar.says_one_thing(rival, answer.sentence, words, answer.words)
    }
    :reads(other) => prove is_covered(rival.rules, examples, other)
  }
}

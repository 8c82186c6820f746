// Describes a grammar, its parts and the doubts about a test, in plain English for the key.
import ./fairness { Doubt }
import ./grammar { Case, Ending, Grammar, Part }

// Returns an ending's usual abbreviation among linguists, and what that stands for.
table gloss(ending: Ending, case: Case) -> (Str, Str) {
  :plural          | _           => ("PL", "plural")
  :case            | :accusative => ("ACC", "accusative")
  :case            | :ergative   => ("ERG", "ergative")
  :case            | :nominative => ("NOM", "nominative")
  :tense(:past)    | _           => ("PST", "past")
  :tense(:present) | _           => ("PRS", "present")
  :tense(:future)  | _           => ("FUT", "future")
  :agreement       | _           => ("AGR", "agreement")
}

// A stem is labeled with its English in small letters, and an ending with its job in capitals.
pub fn label(case: Case, part: Part) -> Text {
  match part {
    :noun(noun) => noun.name
    :verb(verb) => verb.name
    :adjective(adjective) => adjective.name
    :ending(which) => gloss(which, case).0
  }
}

// Like `label`, with nothing abbreviated.
pub fn meaning(case: Case, part: Part) -> Text {
  :ending(which) = part else return label(case, part)
  (short, long) = gloss(which, case)
  "{long} ({short})"
}

// Returns the part as a dictionary would write it, with a hyphen before an ending.
pub fn headword(truth: Grammar, part: Part) -> Text {
  letters = truth.lexicon.get(part) else panic("a language spells every part that it uses")
  if part is :ending(_) { "-{letters}" } else { letters }
}

fn ending(truth: Grammar, which: Ending) -> Text { headword(truth, :ending(which)) }

fn describe_case(truth: Grammar) -> Text {
  case = ending(truth, :case)
  match truth.rules.case {
    :accusative =>
      "The object, the one that something is done to, takes {case} (the accusative case)."
    :nominative =>
      "The subject takes {case}, whether or not there’s an object (the nominative case)."
    :ergative => "The subject takes {case}, but only if it’s an agent who acts on an object (the ergative case)."
  }
}

fn describe_plural(truth: Grammar) -> Text {
  side = if truth.rules.plural_precedes_case { "before" } else { "after" }
  "A plural noun takes {ending(truth, :plural)}, which comes {side} {ending(truth, :case)} in a word that has both."
}

fn describe_adjectives(truth: Grammar) -> Text {
  side = if truth.rules.adjective_precedes_noun { "before" } else { "after" }
  agreement: Text = match truth.rules.adjective_agreement {
    :bare => "never takes an ending"
    :number => "repeats the noun’s {ending(truth, :plural)}, but not its {ending(truth, :case)}"
    :number_and_case => "repeats all of the noun’s endings"
  }

  "An adjective comes {side} its noun, and {agreement}."
}

fn describe_tenses(truth: Grammar) -> Text {
  present: Text = if truth.rules.marks_present {
    ending(truth, :tense(:present))
  } else {
    "no tense ending"
  }

  "A verb takes {ending(truth, :tense(:past))} in the past, {present} in the present and {ending(truth, :tense(:future))} in the future."
}

pub fn describe_rules(truth: Grammar) -> List<Text> {
  order = truth.rules.order.slots.map(slot => copy slot.name).join(", then ")
  var lines: List<Text> = [
    "The word order is {order}.",
    describe_case(truth),
    describe_plural(truth),
    describe_adjectives(truth),
    describe_tenses(truth),
  ]

  agreement = truth.rules.verb_agreement
  if agreement.target is some(target) {
    whose = if target == :either { "subject or object" } else { target.name }
    side = if agreement.precedes_tense { "before" } else { "after" }
    lines.push(
      "A verb agrees with a plural {whose} by taking {ending(truth, :agreement)}, which comes {side} any tense ending."
    )
  }

  lines
}

pub fn describe_doubt(truth: Grammar, doubt: Doubt) -> Text {
  match doubt {
    :too_little_shown(:ending(which)) =>
      "The examples don’t show {ending(truth, which)} on two different stems."
    :too_little_shown(stem) => "No example has the word for “{label(truth.rules.case, stem)}”."
    :disputed(:cannot_say) =>
      "Another grammar that fits the examples would need an ending that they don’t show."
    :disputed(how) if how.is_rude() =>
      "Another grammar that fits the examples says it in other words."
    :disputed(:says(words)) => "Another grammar that fits the examples says “{words.join(" ")}”."
    :disputed(:reads(other)) =>
      "A grammar that fits the examples also reads it as “{other.english()}”"
    :missing(:with_adjective(which)) =>
      "No example has an adjective on a noun with {ending(truth, which)}."
    :missing(:minimal_pair(which)) => "No minimal pair shows {ending(truth, which)}."
  }
}

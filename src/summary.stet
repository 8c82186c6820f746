// Describes a grammar, its parts and the doubts about a test, in plain English for the key.
import ./fairness { Doubt, Evidence }
import ./grammar { Case, Ending, Grammar, Part }
import ./solver

// Returns an ending's usual abbreviation among linguists, and what that stands for.
table gloss(ending: Ending, case: Case) -> (Str, Str) {
  :plural          | _           => ("PL", "plural")
  :case            | :accusative => ("ACC", "accusative")
  :case            | :ergative   => ("ERG", "ergative")
  :case            | :nominative => ("NOM", "nominative")
  :tense(:past)    | _           => ("PST", "past")
  :tense(:present) | _           => ("PRS", "present")
  :tense(:future)  | _           => ("FUT", "future")
  :agreement       | _           => ("AGR", "agreement")
}

// A stem is labeled with its English in small letters, and an ending with its job in capitals.
pub fn label(case: Case, part: Part) -> Text {
  match part {
    :noun(noun) => noun.name
    :verb(verb) => verb.name
    :adjective(adjective) => adjective.name
    :ending(which) => gloss(which, case).0
  }
}

// Like `label`, with nothing abbreviated.
pub fn meaning(case: Case, part: Part) -> Text {
  :ending(which) = part else return label(case, part)
  (short, long) = gloss(which, case)
  "{long} ({short})"
}

// Returns the part as a dictionary would write it, with a hyphen before an ending.
pub fn headword(truth: Grammar, part: Part) -> Text {
  letters = truth.spelling(part)
  if part is :ending(_) { "-{letters}" } else { letters }
}

// Returns none if the grammar was worked out from examples that don't show the ending.
fn ending(speaker: Grammar, which: Ending) -> Text? { "-{try speaker.lexicon.get(:ending(which))}" }

fn describe_order(speaker: Grammar) -> Text {
  order = speaker.rules.order.slots.map(slot => copy slot.name).join(", then ")
  "The word order is {order}."
}

fn describe_case(speaker: Grammar) -> Text? {
  case = try ending(speaker, :case)
  match speaker.rules.case {
    :accusative =>
      "The object, the one that something is done to, takes {case} (the accusative case)."
    :nominative =>
      "The subject takes {case}, whether or not there’s an object (the nominative case)."
    :ergative => "The subject takes {case}, but only if it’s an agent who acts on an object (the ergative case)."
  }
}

fn describe_plural(speaker: Grammar) -> Text? {
  side = if speaker.rules.plural_precedes_case { "before" } else { "after" }
  "A plural noun takes {try ending(speaker, :plural)}, which comes {side} {try ending(speaker, :case)} in a word that has both."
}

fn describe_adjectives(speaker: Grammar) -> Text? {
  side = if speaker.rules.adjective_precedes_noun { "before" } else { "after" }
  agreement: Text = match speaker.rules.adjective_agreement {
    :bare => "never takes an ending"
    :number =>
      "repeats the noun’s {try ending(speaker, :plural)}, but not its {try ending(speaker, :case)}"
    :number_and_case => "repeats all of the noun’s endings"
  }

  "An adjective comes {side} its noun, and {agreement}."
}

fn describe_tenses(speaker: Grammar) -> Text? {
  present: Text = if speaker.rules.marks_present {
    try ending(speaker, :tense(:present))
  } else {
    "no tense ending"
  }

  "A verb takes {try ending(speaker, :tense(:past))} in the past, {present} in the present and {try ending(speaker, :tense(:future))} in the future."
}

fn describe_agreement(speaker: Grammar) -> Text? {
  agreement = speaker.rules.verb_agreement
  target = try agreement.target
  whose = if target == :either { "subject or object" } else { target.name }
  side = if agreement.precedes_tense { "before" } else { "after" }
  "A verb agrees with a plural {whose} by taking {try ending(speaker, :agreement)}, which comes {side} any tense ending."
}

pub type Topic = order | case | plural | adjectives | tenses | agreement

// One of the key's rules, in words.
pub data RuleLine { topic: Topic, text: Text }

// Returns none if the grammar has no such rule, or doesn't spell an ending that it would name.
fn describe(speaker: Grammar, topic: Topic) -> Text? {
  match topic {
    :order => describe_order(speaker)
    :case => describe_case(speaker)
    :plural => describe_plural(speaker)
    :adjectives => describe_adjectives(speaker)
    :tenses => describe_tenses(speaker)
    :agreement => describe_agreement(speaker)
  }
}

pub fn describe_rules(truth: Grammar) -> List<RuleLine> {
  has_adjectives = truth.lexicon.any((part, _) => part is :adjective(_))
  var lines = List<RuleLine>()
  for topic in Topic.all {
    if topic == :adjectives and not has_adjectives { continue }
    text = describe(truth, topic) else continue
    lines.push(RuleLine { topic, text })
  }

  lines
}

// A rival that doesn't spell one of the line's endings counts as differing, since it would fit with
// any spelling.
pub fn is_unsettled(evidence: Evidence, line: RuleLine) -> Bool {
  claim result == any rival: Grammar {
    solver.fits(rival, evidence.examples) and describe(rival, line.topic) != line.text
  }

  evidence.rivals.any(rival => describe(rival, line.topic) != line.text)
}

pub fn describe_doubt(truth: Grammar, doubt: Doubt) -> Text {
  match doubt {
    :too_little_shown(:ending(which)) =>
      "The examples don’t show {headword(truth, :ending(which))} on two different stems."
    :too_little_shown(stem) => "No example has the word for “{label(truth.rules.case, stem)}”."
    :disputed(:cannot_say) =>
      "Another grammar that fits the examples would need an ending that they don’t show."
    :disputed(how) if how.is_rude() =>
      "Another grammar that fits the examples says it in other words."
    :disputed(:says(words)) => "Another grammar that fits the examples says “{words.join(" ")}”."
    :disputed(:reads(other)) =>
      "A grammar that fits the examples also reads it as “{other.english()}”"
    :missing(:with_adjective(which)) =>
      "No example has an adjective on a noun with {headword(truth, :ending(which))}."
    :missing(:minimal_pair(which)) => "No minimal pair shows {headword(truth, :ending(which))}."
  }
}

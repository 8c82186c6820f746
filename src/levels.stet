// The levels of difficulty, and the grammars that each allows. An ungraded puzzle has no level.
import ./grammar { Rules }

pub type Level = easy | medium | hard

pub fn Level.allows(self, rules: Rules) -> Bool {
  adjectives_agree = rules.adjective_agreement != :bare
  verbs_agree = rules.verb_agreement != :absent
  match self {
    :easy => rules.order is :sov | :svo | :vso
      and rules.case == :accusative
      and not (rules.marks_present or adjectives_agree or verbs_agree)
    :medium => rules.case != :ergative and adjectives_agree != verbs_agree
    :hard => rules.has_both_agreements() and rules.order != :svo
  }
}

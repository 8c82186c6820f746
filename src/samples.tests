// A small language that's written by hand, for the tests of several modules.
import ./grammar { Grammar, Letters, Part, Rules }
import ./sentence { Phrase }

pub const cat = Phrase { noun: :cat }
pub const cats = Phrase { noun: :cat, is_plural: true }
pub const dog = Phrase { noun: :dog }
pub const dogs = Phrase { noun: :dog, is_plural: true }

pub const plain_rules = Rules {
  order: :sov,
  case: :accusative,
  plural_precedes_case: true,
  marks_present: false,
  adjective_precedes_noun: true,
  adjective_agreement: :bare,
  verb_agreement: :absent,
}

pub fn sample_grammar(rules: Rules = plain_rules) -> Grammar {
  spellings: List<(Part, Letters)> = [
    (:noun(:cat), "miro"),
    (:noun(:dog), "balo"),
    (:verb(:see), "teli"),
    (:verb(:sing), "lalo"),
    (:adjective(:big), "gomo"),
    (:ending(:plural), "ki"),
    (:ending(:case), "n"),
    (:ending(:tense(:past)), "da"),
    (:ending(:tense(:present)), "se"),
    (:ending(:tense(:future)), "pu"),
    (:ending(:agreement), "ya"),
  ]

  Grammar { rules, lexicon: Map.of_pairs(spellings) }
}

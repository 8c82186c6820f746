// A small language that's written by hand, and sample puzzles, for the tests of several modules.
import ./asking
import ./drafting { make_puzzle }
import ./grammar { Grammar, Letters, Part, Rules }
import ./levels { Level }
import ./puzzle { Puzzle }
import ./reading
import ./sentence { Phrase, Sentence, Tense }
import ./solver { Pair }
import ./summary

pub const cat = Phrase { noun: :cat }
pub const cats = Phrase { noun: :cat, is_plural: true }
pub const dog = Phrase { noun: :dog }
pub const dogs = Phrase { noun: :dog, is_plural: true }

pub fn sings(subject: Phrase, tense: Tense = :present) -> Sentence {
  Sentence { subject, verb: :sing, tense }
}

pub fn sees(subject: Phrase, object: Phrase, tense: Tense = :present) -> Sentence {
  Sentence { subject, verb: :see, tense, object }
}

pub const plain_rules = Rules {
  order: :sov,
  case: :accusative,
  plural_precedes_case: true,
  marks_present: false,
  adjective_precedes_noun: true,
  adjective_agreement: :bare,
  verb_agreement: :absent,
}

pub fn sample_grammar(rules: Rules = plain_rules) -> Grammar {
  spellings: List<(Part, Letters)> = [
    (:noun(:cat), "miro"),
    (:noun(:dog), "balo"),
    (:verb(:see), "teli"),
    (:verb(:sing), "lalo"),
    (:adjective(:big), "gomo"),
    (:ending(:plural), "ki"),
    (:ending(:case), "n"),
    (:ending(:tense(:past)), "da"),
    (:ending(:tense(:present)), "se"),
    (:ending(:tense(:future)), "pu"),
    (:ending(:agreement), "ya"),
  ]

  Grammar { rules, lexicon: Map.of_pairs(spellings) }
}

pub fn translated(sentence: Sentence, truth: Grammar = sample_grammar()) -> Pair {
  Pair { sentence, words: truth.translate(sentence) else panic("the sample has every part") }
}

pub fn rules_in_words(truth: Grammar) -> List<Text> {
  summary.describe_rules(truth).map(line => line.text)
}

// These limits run from refusing most seeds to changing few of them.
pub type Limit = Int where 4 <= it <= 9

// If the limit is too low for this seed, it's raised to the lowest that will do.
pub fn shortened_puzzle(seed: u64, limit: Limit?, level: Level? = none) -> Puzzle {
  make_puzzle(seed, limit, level) catch drafting.NoFairTest(failure) {
    make_puzzle(seed, failure.fewest_examples, level)
  }
}

// Returns one of the sentences that may be asked in this puzzle's language.
pub fn sample_sentence(made: Puzzle, choice: u16) -> Sentence {
  sentences = made.language.vocabulary.natural_sentences()
  sentences[Int(choice) % sentences.size]
}

pub fn ask_in_english(made: Puzzle, typed: Str) -> Puzzle {
  asking.ask(made, reading.read_sentence(made.language.vocabulary, typed))
}

// Returns the puzzle as it was, if it already has the chosen sentence.
pub fn with_sample_question(made: Puzzle, choice: u16) -> Puzzle {
  asking.ask(made, sample_sentence(made, choice)) catch asking.AlreadyShown(_) { made }
}

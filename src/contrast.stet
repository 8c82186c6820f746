// Measures how far apart two sentences are, as a solver who compares them would see it.
import ./sentence { Phrase, Sentence }

// A beginner can follow this many changes between two examples.
pub const easy_changes = 2

fn count_true(differences: [Bool]) -> Int { differences.count(differs => differs) }

fn phrase_changes(a: Phrase, b: Phrase) -> Int {
  count_true([a.noun != b.noun, a.is_plural != b.is_plural, a.adjective != b.adjective])
}

fn object_changes(a: Phrase?, b: Phrase?) -> Int {
  match (a, b) {
    (some(first), some(second)) => phrase_changes(first, second)

    // Gaining an object comes with changing the verb, which is already counted.
    (some(only), none) | (none, some(only)) => phrase_changes(only, Phrase { noun: only.noun })
    (none, none) => 0
  }
}

fn changes_in_place(a: Sentence, b: Sentence) -> Int {
  phrase_changes(a.subject, b.subject)
    + object_changes(a.object, b.object)
    + count_true([a.verb != b.verb, a.tense != b.tense])
}

// Returns how many changes turn one sentence into the other. A change is to one word, number or
// tense, or else it swaps who does what to whom.
pub fn changes(a: Sentence, b: Sentence) -> Int {
  in_place = changes_in_place(a, b)
  object = a.object else return in_place
  if b.object is none { return in_place }
  min(in_place, 1 + changes_in_place(Sentence { ..a, subject: object, object: a.subject }, b))
}

// Counts the sentences that have no other within easy reach to be compared with.
pub fn isolated_count(sentences: [Sentence]) -> Int {
  sentences.count(a => not sentences.any(b => a != b and changes(a, b) <= easy_changes))
}

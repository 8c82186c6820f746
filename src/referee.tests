// A plain model of the rules against guessing. It mustn't share any code with clues.stet.
import ./grammar { Ending }
import ./sentence { Phrase, Sentence }

pub const paired_endings: List<Ending> = [:case, :plural, :tense(:past), :tense(:future)]

fn phrases_of(sentence: Sentence) -> List<Phrase> {
  if sentence.object is some(object) { [sentence.subject, object] } else { [sentence.subject] }
}

// Returns the ending that these two are a minimal pair for.
pub fn contrasted(a: Sentence, b: Sentence) -> Ending? {
  if a == b or a.verb != b.verb { return none }

  (these, those) = (phrases_of(a), phrases_of(b))
  if a.tense != b.tense {
    [marked] = [a.tense, b.tense].filter(tense => tense != :present) else return none
    return if these == those { :tense(marked) } else { none }
  }

  if these == those.reversed() { return :case }
  if these.map(one => (one.noun, one.adjective)) != those.map(one => (one.noun, one.adjective)) {
    return none
  }

  more_plurals = these.count(one => one.is_plural) - those.count(one => one.is_plural)
  if more_plurals.abs() == 1 { :plural } else { none }
}

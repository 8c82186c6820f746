// Reads an English sentence that someone has typed, of the kind that puzzles use.
import unicode
import ./grammar { Part }
import ./sentence { Sentence, Verb, Vocabulary, is_natural, is_well_formed }

// What's wrong with the sentence.
pub type Mistake =
  | unknown_word(Text)
  | two_adjectives
  | noun_twice
  | missing_object(Verb)
  | extra_object(Verb)
  | wrong_form

pub Mistake is Shown {
  fn text(self) -> LogLine {
    match self {
      :unknown_word(word) => "the language has no word for {quoted_line(word)}"
      :two_adjectives => "the sentence has more than one adjective"
      :noun_twice => "the sentence has the same noun twice"
      :missing_object(verb) => "{quoted_line(verb.name)} needs an object"
      :extra_object(verb) => "{quoted_line(verb.name)} takes no object"
      :wrong_form => "the sentence must be a subject, a verb that agrees with it and any object, with \"the\" before each noun or its adjective"
    }
  }
}

// Leaves out what doesn't matter, which is capitals, spacing and the full stop.
pub fn words_of(english: Str) -> List<Text> {
  unicode.words(unicode.trim(english).trim_suffix(".")).map(word => word.lower_ascii())
}

// Returns the stem that says this English word, in any of its forms.
fn stem_for(vocabulary: Vocabulary, word: Str) -> Part? {
  noun = vocabulary.nouns.first_where(each => word == each.name or word == each.plural)
  if noun is some(found) { return :noun(found) }

  verb = vocabulary.verbs.first_where(
    each => word == each.name or word == each.singular or word == each.past
  )
  if verb is some(found) { return :verb(found) }

  :adjective(try vocabulary.adjectives.first_where(each => word == each.name))
}

// The words are known to be none of the vocabulary's sentences.
fn find_mistake(vocabulary: Vocabulary, words: [Text]) -> Mistake {
  var stems = List<Part>()
  for word in words {
    if word == "the" or word == "will" { continue }
    stems.push(stem_for(vocabulary, word) else return :unknown_word(word))
  }

  nouns = stems.filter(stem => stem is :noun(_))
  if stems.count(stem => stem is :adjective(_)) > 1 { return :two_adjectives }
  if Set.of(nouns).size < nouns.size { return :noun_twice }

  [:verb(verb)] = stems.filter(stem => stem is :verb(_)) else return :wrong_form
  if verb.takes_object and nouns.size == 1 { return :missing_object(verb) }
  if not verb.takes_object and nouns.size == 2 { return :extra_object(verb) }
  :wrong_form
}

// There are only a few thousand sentences, so this looks for the one that's written this way. That
// leaves `Sentence.english` as the only account of English grammar.
pub fn read_sentence(vocabulary: Vocabulary, typed: Str) -> Sentence {
  claim if succeeds {
    words_of(result.english()) == words_of(typed) and is_well_formed(result) and is_natural(result)
  }

  // No sentence that a puzzle could use is refused.
  claim every meant: Sentence {
    if is_well_formed(meant)
        and vocabulary.has_words_of(meant)
        and is_natural(meant)
        and words_of(meant.english()) == words_of(typed) {
      succeeds
    }
  }

  words = words_of(typed)
  vocabulary.natural_sentences().first_where(each => words_of(each.english()) == words)
    else fail find_mistake(vocabulary, words)
}

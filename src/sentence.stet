// What a sentence means, apart from any language, how English says it, and which sentences a
// puzzle may use.

// Every word here has to show its number or tense in English, which rules out "sheep" and "hit".
pub table Noun | plural: Str {
  baker        | "bakers"
  bear         | "bears"
  cat          | "cats"
  child        | "children"
  crow         | "crows"
  dog          | "dogs"
  farmer       | "farmers"
  fox          | "foxes"
  frog         | "frogs"
  ghost        | "ghosts"
  giant        | "giants"
  goat         | "goats"
  goose        | "geese"
  king         | "kings"
  mouse        | "mice"
  otter        | "otters"
  owl          | "owls"
  pirate       | "pirates"
  poet         | "poets"
  queen        | "queens"
  robot        | "robots"
  sailor       | "sailors"
  tiger        | "tigers"
  wolf         | "wolves"
}

pub table Verb | singular: Str | past: Str  | takes_object: Bool {
  carry        | "carries"     | "carried"  | true
  chase        | "chases"      | "chased"   | true
  feed         | "feeds"       | "fed"      | true
  find         | "finds"       | "found"    | true
  follow       | "follows"     | "followed" | true
  greet        | "greets"      | "greeted"  | true
  hear         | "hears"       | "heard"    | true
  help         | "helps"       | "helped"   | true
  scare        | "scares"      | "scared"   | true
  see          | "sees"        | "saw"      | true
  tickle       | "tickles"     | "tickled"  | true
  visit        | "visits"      | "visited"  | true
  dance        | "dances"      | "danced"   | false
  jump         | "jumps"       | "jumped"   | false
  laugh        | "laughs"      | "laughed"  | false
  sing         | "sings"       | "sang"     | false
  sleep        | "sleeps"      | "slept"    | false
  sneeze       | "sneezes"     | "sneezed"  | false
  swim         | "swims"       | "swam"     | false
  yawn         | "yawns"       | "yawned"   | false
}

pub type Adjective = big | brave | clever | happy | hungry | lazy | muddy | noisy | shy | tiny
pub type Tense = past | present | future

pub data Phrase { noun: Noun, is_plural: Bool = false, adjective: Adjective? = none }

pub data Sentence { subject: Phrase, verb: Verb, tense: Tense = :present, object: Phrase? = none }

// The English words that a language has translations for.
pub data Vocabulary { nouns: List<Noun>, verbs: List<Verb>, adjectives: List<Adjective> }

fn Phrase.english(self) -> Text {
  noun = if @is_plural { @noun.plural } else { @noun.name }
  if @adjective is some(adjective) { "{adjective.name} {noun}" } else { noun }
}

pub fn Sentence.english(self) -> Text {
  verb: Text = match @tense {
    :past => @verb.past
    :present => if @subject.is_plural { @verb.name } else { @verb.singular }
    :future => "will {@verb.name}"
  }

  start = "The {@subject.english()} {verb}"
  if @object is some(object) { "{start} the {object.english()}." } else { "{start}." }
}

// The sentence has an object just if its verb takes one.
pub spec fn is_well_formed(sentence: Sentence) -> Bool {
  (sentence.object is not none) == sentence.verb.takes_object
}

spec fn Vocabulary.has_phrase(self, phrase: Phrase) -> Bool {
  @nouns.has(phrase.noun)
    and (phrase.adjective is not some(adjective) or @adjectives.has(adjective))
}

pub spec fn Vocabulary.has_words_of(self, sentence: Sentence) -> Bool {
  @has_phrase(sentence.subject)
    and @verbs.has(sentence.verb)
    and (sentence.object is not some(object) or @has_phrase(object))
}

fn Vocabulary.phrases(self) -> List<Phrase> {
  claim every phrase: Phrase {
    if @has_phrase(phrase) { result.has(phrase) }
  }

  var phrases = List<Phrase>()
  for done, noun in @nouns {
    invariant every phrase: Phrase {
      if @has_phrase(phrase) and @nouns[..done].has(phrase.noun) { phrases.has(phrase) }
    }

    for is_plural in [false, true] {
      phrases.push(Phrase { noun, is_plural })
      for adjective in @adjectives { phrases.push(Phrase { noun, is_plural, adjective }) }
    }
  }

  phrases
}

// Returns the sentences with this subject and verb, in every tense and with every object.
fn clauses(subject: Phrase, verb: Verb, objects: [Phrase]) -> List<Sentence> {
  claim every sentence in result { is_well_formed(sentence) }
  claim every sentence: Sentence {
    if sentence.subject == subject
        and sentence.verb == verb
        and is_well_formed(sentence)
        and (sentence.object is not some(object) or objects.has(object)) {
      result.has(sentence)
    }
  }

  if not verb.takes_object {
    return Tense.all.map(tense => Sentence { subject, verb, tense })
  }

  Tense.all.flat_map(tense => objects.map(object => Sentence { subject, verb, tense, object }))
}

// Returns everything that can be said with these words.
pub fn Vocabulary.sentences(self) -> List<Sentence> {
  claim every sentence in result { is_well_formed(sentence) }
  claim every sentence: Sentence {
    if is_well_formed(sentence) and @has_words_of(sentence) { result.has(sentence) }
  }

  phrases = @phrases()
  var sentences = List<Sentence>()
  for subjects_done, subject in phrases {
    invariant every sentence: Sentence {
      if is_well_formed(sentence)
          and @has_words_of(sentence)
          and phrases[..subjects_done].has(sentence.subject) {
        sentences.has(sentence)
      }
    }

    for verb in @verbs { sentences.append(clauses(subject, verb, phrases)) }
  }

  sentences
}

// "The cat sees the cat" would be puzzling in English, and two adjectives make a long sentence.
pub fn is_natural(sentence: Sentence) -> Bool {
  object = sentence.object else return true
  object.noun != sentence.subject.noun
    and (object.adjective is none or sentence.subject.adjective is none)
}

// Returns the sentences that a puzzle may use, whether the seed or the user chooses them.
pub fn Vocabulary.natural_sentences(self) -> List<Sentence> {
  claim every sentence in result { is_well_formed(sentence) and is_natural(sentence) }
  claim every sentence: Sentence {
    if is_well_formed(sentence) and @has_words_of(sentence) and is_natural(sentence) {
      result.has(sentence)
    }
  }

  @sentences().filter(sentence => is_natural(sentence))
}

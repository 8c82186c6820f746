// What a sentence means, apart from any language, and how English says it.

// Every word here has to show its number or tense in English, which rules out "sheep" and "hit".
pub table Noun | plural: Str {
  baker        | "bakers"
  bear         | "bears"
  cat          | "cats"
  child        | "children"
  crow         | "crows"
  dog          | "dogs"
  farmer       | "farmers"
  fox          | "foxes"
  frog         | "frogs"
  ghost        | "ghosts"
  giant        | "giants"
  goat         | "goats"
  goose        | "geese"
  king         | "kings"
  mouse        | "mice"
  otter        | "otters"
  owl          | "owls"
  pirate       | "pirates"
  poet         | "poets"
  queen        | "queens"
  robot        | "robots"
  sailor       | "sailors"
  tiger        | "tigers"
  wolf         | "wolves"
}

pub table Verb | singular: Str | past: Str  | takes_object: Bool {
  carry        | "carries"     | "carried"  | true
  chase        | "chases"      | "chased"   | true
  feed         | "feeds"       | "fed"      | true
  find         | "finds"       | "found"    | true
  follow       | "follows"     | "followed" | true
  greet        | "greets"      | "greeted"  | true
  hear         | "hears"       | "heard"    | true
  help         | "helps"       | "helped"   | true
  scare        | "scares"      | "scared"   | true
  see          | "sees"        | "saw"      | true
  tickle       | "tickles"     | "tickled"  | true
  visit        | "visits"      | "visited"  | true
  dance        | "dances"      | "danced"   | false
  jump         | "jumps"       | "jumped"   | false
  laugh        | "laughs"      | "laughed"  | false
  sing         | "sings"       | "sang"     | false
  sleep        | "sleeps"      | "slept"    | false
  sneeze       | "sneezes"     | "sneezed"  | false
  swim         | "swims"       | "swam"     | false
  yawn         | "yawns"       | "yawned"   | false
}

pub type Adjective = big | brave | clever | happy | hungry | lazy | muddy | noisy | shy | tiny
pub type Tense = past | present | future

pub data Phrase { noun: Noun, is_plural: Bool = false, adjective: Adjective? = none }

pub data Sentence { subject: Phrase, verb: Verb, tense: Tense = :present, object: Phrase? = none }

// The English words that a language has translations for.
pub data Vocabulary { nouns: List<Noun>, verbs: List<Verb>, adjectives: List<Adjective> }

fn Phrase.english(self) -> Text {
  noun = if @is_plural { @noun.plural } else { @noun.name }
  if @adjective is some(adjective) { "{adjective.name} {noun}" } else { noun }
}

pub fn Sentence.english(self) -> Text {
  verb: Text = match @tense {
    :past => @verb.past
    :present => if @subject.is_plural { @verb.name } else { @verb.singular }
    :future => "will {@verb.name}"
  }

  start = "The {@subject.english()} {verb}"
  if @object is some(object) { "{start} the {object.english()}." } else { "{start}." }
}

fn Vocabulary.phrases(self) -> List<Phrase> {
  var phrases = List<Phrase>()
  for noun in @nouns {
    for is_plural in [false, true] {
      phrases.push(Phrase { noun, is_plural })
      for adjective in @adjectives { phrases.push(Phrase { noun, is_plural, adjective }) }
    }
  }

  phrases
}

// Returns everything that can be said with these words.
pub fn Vocabulary.sentences(self) -> List<Sentence> {
  phrases = @phrases()
  var sentences = List<Sentence>()
  for subject in phrases {
    for verb in @verbs {
      for tense in Tense.all {
        if verb.takes_object {
          for object in phrases { sentences.push(Sentence { subject, verb, tense, object }) }
        } else {
          sentences.push(Sentence { subject, verb, tense })
        }
      }
    }
  }

  sentences
}

// The repertoire of grammars, and how a grammar turns a meaning into words.
import ./sentence { Adjective, Noun, Phrase, Sentence, Tense, Verb }

pub type Slot = subject | verb | object

pub table WordOrder | slots: [Slot; 3] {
  sov               | [:subject, :object, :verb]
  svo               | [:subject, :verb, :object]
  vso               | [:verb, :subject, :object]
  vos               | [:verb, :object, :subject]
  ovs               | [:object, :verb, :subject]
  osv               | [:object, :subject, :verb]
}

// An agent is the subject of a verb with an object, and a lone subject is that of any other verb.
type Role = agent | lone_subject | object

fn subject_role(sentence: Sentence) -> Role {
  if sentence.object is none { :lone_subject } else { :agent }
}

// The one case ending that a language has, which shows who does what to whom.
pub type Case = accusative | ergative | nominative

table is_marked(case: Case, role: Role) -> Bool {
  :accusative | :object                 => true
  :ergative   | :agent                  => true
  :nominative | :agent or :lone_subject => true
  _           | _                       => false
}

// Which of its noun's endings an adjective repeats.
pub type AdjectiveAgreement = bare | number | number_and_case

// Whose plural a verb shows.
pub type Target = subject | object | either

// The agreement ending may be on either side of the tense ending.
pub table VerbAgreement | target: Target? | precedes_tense: Bool {
  absent                | none            | false
  subject_before_tense  | :subject        | true
  subject_after_tense   | :subject        | false
  object_before_tense   | :object         | true
  object_after_tense    | :object         | false
  either_before_tense   | :either         | true
  either_after_tense    | :either         | false
}

// Every value of this type is in the repertoire.
pub data Rules {
  order: WordOrder,
  case: Case,
  plural_precedes_case: Bool,
  marks_present: Bool,
  adjective_precedes_noun: Bool,
  adjective_agreement: AdjectiveAgreement,
  verb_agreement: VerbAgreement,
}

pub fn Rules.has_both_agreements(self) -> Bool {
  @adjective_agreement != :bare and @verb_agreement != :absent
}

pub type Ending = plural | case | tense(Tense) | agreement

// A meaningful piece of a word: a stem or an ending.
pub type Part = noun(Noun) | verb(Verb) | adjective(Adjective) | ending(Ending)

// The parts of one word, in order. The first is its stem, and the rest are endings.
pub type Shape = List<Part>

pub type Letters = Text where it.size > 0
pub type Lexicon = Map<Part, Letters>

// The lexicon of a grammar that's worked out from examples has only the parts that they show.
pub data Grammar { rules: Rules, lexicon: Lexicon }

// This is for a language's own grammar, and not a rival, which may lack the part.
pub fn Grammar.spelling(self, part: Part) -> Str {
  @lexicon.get(part) else panic("a language spells every part that it uses")
}

fn shape(stem: Part, first: Ending?, second: Ending?) -> Shape {
  var parts: Shape = [stem]
  if first is some(ending) { parts.push(:ending(ending)) }
  if second is some(ending) { parts.push(:ending(ending)) }
  parts
}

fn Rules.decline(self, stem: Part, is_plural: Bool, has_case: Bool) -> Shape {
  plural: Ending? = if is_plural { :plural } else { none }
  case: Ending? = if has_case { :case } else { none }
  if @plural_precedes_case { shape(stem, plural, case) } else { shape(stem, case, plural) }
}

fn Rules.noun_shape(self, phrase: Phrase, role: Role) -> Shape {
  @decline(:noun(phrase.noun), phrase.is_plural, is_marked(@case, role))
}

fn Rules.phrase_shapes(self, phrase: Phrase, role: Role) -> List<Shape> {
  noun = @noun_shape(phrase, role)
  stem = Part.adjective(phrase.adjective else return [noun])
  adjective = match @adjective_agreement {
    :bare => @decline(stem, false, false)
    :number => @decline(stem, phrase.is_plural, false)
    :number_and_case => @decline(stem, phrase.is_plural, is_marked(@case, role))
  }

  if @adjective_precedes_noun { [adjective, noun] } else { [noun, adjective] }
}

fn Rules.verb_shape(self, sentence: Sentence) -> Shape {
  has_plural_object = sentence.object is some(object) and object.is_plural
  agrees = match @verb_agreement.target {
    some(:subject) => sentence.subject.is_plural
    some(:object) => has_plural_object
    some(:either) => sentence.subject.is_plural or has_plural_object
    none => false
  }

  agreement: Ending? = if agrees { :agreement } else { none }
  is_bare = sentence.tense == :present and not @marks_present
  tense: Ending? = if is_bare { none } else { :tense(sentence.tense) }
  stem = Part.verb(sentence.verb)
  if @verb_agreement.precedes_tense {
    shape(stem, agreement, tense)
  } else {
    shape(stem, tense, agreement)
  }
}

spec fn is_stem_of_phrase(part: Part, phrase: Phrase) -> Bool {
  part == :noun(phrase.noun) or (part is :adjective(adjective) and phrase.adjective == adjective)
}

// The part is one of the sentence's nouns or adjectives, or its verb.
pub spec fn is_stem_of(part: Part, sentence: Sentence) -> Bool {
  is_stem_of_phrase(part, sentence.subject)
    or part == :verb(sentence.verb)
    or (sentence.object is some(object) and is_stem_of_phrase(part, object))
}

// Returns the words that say `sentence`, each as its parts.
pub fn Rules.shapes(self, sentence: Sentence) -> List<Shape> {
  claim never panics

  // Each word is one of the sentence's stems, followed by endings.
  claim every parts in result {
    parts.first() is some(stem)
      and is_stem_of(stem, sentence)
      and every at in 1..parts.size { parts[at] is :ending(_) }
  }

  // Each of the sentence's stems begins a word.
  claim every stem: Part {
    if is_stem_of(stem, sentence) {
      any parts in result { parts.first() == stem }
    }
  }

  var shapes = List<Shape>()
  for slot in @order.slots {
    match slot {
      :subject => shapes.append(@phrase_shapes(sentence.subject, subject_role(sentence)))
      :verb => shapes.push(@verb_shape(sentence))
      :object => if sentence.object is some(object) {
        shapes.append(@phrase_shapes(object, :object))
      }
    }
  }

  shapes
}

spec fn Rules.marks_with_adjective(self, phrase: Phrase, role: Role, ending: Ending) -> Bool {
  phrase.adjective is not none
    and ((ending == :plural and phrase.is_plural) or (ending == :case and is_marked(@case, role)))
}

// One of the sentence's nouns has both an adjective and this ending.
pub spec fn Rules.has_with_adjective(self, sentence: Sentence, ending: Ending) -> Bool {
  @marks_with_adjective(sentence.subject, subject_role(sentence), ending)
    or (sentence.object is some(object) and @marks_with_adjective(object, :object, ending))
}

// Returns those of the sentence's words that are nouns with an adjective, in the order they're
// said.
pub fn Rules.nouns_with_adjectives(self, sentence: Sentence) -> List<Shape> {
  claim every ending: Ending {
    @has_with_adjective(sentence, ending) == any noun in result { noun.has(:ending(ending)) }
  }

  var nouns = List<Shape>()
  for slot in @order.slots {
    if slot == :subject and sentence.subject.adjective is not none {
      nouns.push(@noun_shape(sentence.subject, subject_role(sentence)))
    }

    if slot == :object and sentence.object is some(object) and object.adjective is not none {
      nouns.push(@noun_shape(object, :object))
    }
  }

  nouns
}

pub spec fn joined(lexicon: Lexicon, parts: [Part]) -> [u8] {
  part = parts.first() else return []
  letters = lexicon.get(part) else return []
  letters.bytes + joined(lexicon, parts[1..])
}

// The lexicon has all of these parts, and one after another they make this word.
pub spec fn spells(lexicon: Lexicon, parts: [Part], word: [u8]) -> Bool {
  (every part in parts { lexicon.has(part) }) and joined(lexicon, parts) == word
}

// The grammar translates this sentence as exactly these words.
pub spec fn says(speaker: Grammar, sentence: Sentence, words: [Text]) -> Bool {
  shapes = speaker.rules.shapes(sentence)
  shapes.size == words.size
    and every at in 0..shapes.size { spells(speaker.lexicon, shapes[at], words[at]) }
}

// Returns none if the lexicon lacks one of the parts.
pub fn spell(lexicon: Lexicon, parts: [Part]) -> Text? {
  claim if result is some(word) { spells(lexicon, parts, word) }
  claim if result is none {
    any part in parts { not lexicon.has(part) }
  }

  var word = ""
  for part in parts { word.add(try lexicon.get(part)) }
  word
}

// Returns the words that say `sentence`, or none if the lexicon lacks a part that they need.
pub fn Grammar.translate(self, sentence: Sentence) -> List<Text>? {
  claim if result is some(words) { says(self, sentence, words) }
  claim if result is none {
    any parts in @rules.shapes(sentence) {
      any part in parts { not @lexicon.has(part) }
    }
  }

  var words = List<Text>()
  for parts in @rules.shapes(sentence) { words.push(try spell(@lexicon, parts)) }
  words
}

// A grammar has only one way to say a sentence.
pub proof fn says_one_thing(speaker: Grammar, sentence: Sentence, words: [Text], other: [Text]) {
  require says(speaker, sentence, words), says(speaker, sentence, other)
  claim words == other
}

// Returns all the rules that treat nouns in this way.
fn rules_for_nouns(order: WordOrder, case: Case, plural_precedes_case: Bool) -> List<Rules> {
  claim every rules: Rules {
    if rules.order == order
        and rules.case == case
        and rules.plural_precedes_case == plural_precedes_case {
      result.has(rules)
    }
  }

  [false, true].flat_map(marks_present => {
    [true, false].flat_map(adjective_precedes_noun => {
      AdjectiveAgreement.all.flat_map(adjective_agreement => {
        VerbAgreement.all.map(verb_agreement => Rules {
          order,
          case,
          plural_precedes_case,
          marks_present,
          adjective_precedes_noun,
          adjective_agreement,
          verb_agreement,
        })
      })
    })
  })
}

pub fn repertoire() -> List<Rules> {
  claim every rules: Rules { result.has(rules) }

  WordOrder.all.flat_map(order => {
    Case.all.flat_map(
      case => [true, false].flat_map(
        plural_precedes_case => rules_for_nouns(order, case, plural_precedes_case)
      )
    )
  })
}

// The repertoire of grammars, and how a grammar turns a meaning into words.
import ./sentence { Adjective, Noun, Phrase, Sentence, Tense, Verb }

pub type Slot = subject | verb | object

pub table WordOrder | slots: [Slot; 3] {
  sov               | [:subject, :object, :verb]
  svo               | [:subject, :verb, :object]
  vso               | [:verb, :subject, :object]
  vos               | [:verb, :object, :subject]
  ovs               | [:object, :verb, :subject]
  osv               | [:object, :subject, :verb]
}

// An agent is the subject of a verb with an object, and a lone subject is that of any other verb.
type Role = agent | lone_subject | object

// The one case ending that a language has, which shows who does what to whom.
pub type Case = accusative | ergative | nominative

table is_marked(case: Case, role: Role) -> Bool {
  :accusative | :object                 => true
  :ergative   | :agent                  => true
  :nominative | :agent or :lone_subject => true
  _           | _                       => false
}

// Which of its noun's endings an adjective repeats.
pub type AdjectiveAgreement = bare | number | number_and_case

// Whose plural a verb shows.
pub type Target = subject | object | either

// The agreement ending may be on either side of the tense ending.
pub table VerbAgreement | target: Target? | precedes_tense: Bool {
  absent                | none            | false
  subject_before_tense  | :subject        | true
  subject_after_tense   | :subject        | false
  object_before_tense   | :object         | true
  object_after_tense    | :object         | false
  either_before_tense   | :either         | true
  either_after_tense    | :either         | false
}

// Every value of this type is in the repertoire.
pub data Rules {
  order: WordOrder,
  case: Case,
  plural_precedes_case: Bool,
  marks_present: Bool,
  adjective_precedes_noun: Bool,
  adjective_agreement: AdjectiveAgreement,
  verb_agreement: VerbAgreement,
}

pub type Ending = plural | case | tense(Tense) | agreement

// A meaningful piece of a word: a stem or an ending.
pub type Part = noun(Noun) | verb(Verb) | adjective(Adjective) | ending(Ending)

// The parts of one word, in order. The first is its stem, and the rest are endings.
pub type Shape = List<Part>

pub type Lexicon = Map<Part, Text>

// The lexicon of a grammar that's worked out from examples has only the parts that they show.
pub data Grammar { rules: Rules, lexicon: Lexicon }

fn shape(stem: Part, first: Ending?, second: Ending?) -> Shape {
  var parts: Shape = [stem]
  if first is some(ending) { parts.push(:ending(ending)) }
  if second is some(ending) { parts.push(:ending(ending)) }
  parts
}

fn Rules.decline(self, stem: Part, is_plural: Bool, has_case: Bool) -> Shape {
  plural: Ending? = if is_plural { :plural } else { none }
  case: Ending? = if has_case { :case } else { none }
  if @plural_precedes_case { shape(stem, plural, case) } else { shape(stem, case, plural) }
}

fn Rules.phrase_shapes(self, phrase: Phrase, role: Role) -> List<Shape> {
  has_case = is_marked(@case, role)
  noun = @decline(:noun(phrase.noun), phrase.is_plural, has_case)
  stem = Part.adjective(phrase.adjective else return [noun])
  adjective = match @adjective_agreement {
    :bare => @decline(stem, false, false)
    :number => @decline(stem, phrase.is_plural, false)
    :number_and_case => @decline(stem, phrase.is_plural, has_case)
  }

  if @adjective_precedes_noun { [adjective, noun] } else { [noun, adjective] }
}

fn Rules.verb_shape(self, sentence: Sentence) -> Shape {
  has_plural_object = sentence.object is some(object) and object.is_plural
  agrees = match @verb_agreement.target {
    some(:subject) => sentence.subject.is_plural
    some(:object) => has_plural_object
    some(:either) => sentence.subject.is_plural or has_plural_object
    none => false
  }

  agreement: Ending? = if agrees { :agreement } else { none }
  is_bare = sentence.tense == :present and not @marks_present
  tense: Ending? = if is_bare { none } else { :tense(sentence.tense) }
  stem = Part.verb(sentence.verb)
  if @verb_agreement.precedes_tense {
    shape(stem, agreement, tense)
  } else {
    shape(stem, tense, agreement)
  }
}

// Returns the words that say `sentence`, each as its parts.
pub fn Rules.shapes(self, sentence: Sentence) -> List<Shape> {
  subject_role: Role = if sentence.object is none { :lone_subject } else { :agent }
  var shapes = List<Shape>()
  for slot in @order.slots {
    match slot {
      :subject => shapes.append(@phrase_shapes(sentence.subject, subject_role))
      :verb => shapes.push(@verb_shape(sentence))
      :object => if sentence.object is some(object) {
        shapes.append(@phrase_shapes(object, :object))
      }
    }
  }

  shapes
}

// Returns none if the lexicon lacks one of the parts.
pub fn spell(lexicon: Lexicon, parts: [Part]) -> Text? {
  var word = ""
  for part in parts { word.add(try lexicon.get(part)) }
  word
}

// Returns the words that say `sentence`, or none if the lexicon lacks a part that they need.
pub fn Grammar.translate(self, sentence: Sentence) -> List<Text>? {
  var words = List<Text>()
  for parts in @rules.shapes(sentence) { words.push(try spell(@lexicon, parts)) }
  words
}

pub fn repertoire() -> List<Rules> {
  var all = List<Rules>()
  for order in WordOrder.all {
    for case in Case.all {
      for plural_precedes_case in [true, false] {
        for marks_present in [false, true] {
          for adjective_precedes_noun in [true, false] {
            for adjective_agreement in AdjectiveAgreement.all {
              for verb_agreement in VerbAgreement.all {
                all.push(Rules {
                  order,
                  case,
                  plural_precedes_case,
                  marks_present,
                  adjective_precedes_noun,
                  adjective_agreement,
                  verb_agreement,
                })
              }
            }
          }
        }
      }
    }
  }

  all
}

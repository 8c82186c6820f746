// Invents a language: its rules, what it has words for, and how they're spelled.
import random { Rng }
import ./grammar { Ending, Grammar, Lexicon, Part, Rules, says }
import ./levels { Level }
import ./rude_list { is_rude }
import ./sentence { Adjective, Noun, Sentence, Tense, Verb, Vocabulary }
import ./streams { Stream }

pub data Language { name: Text, vocabulary: Vocabulary, grammar: Grammar }

// The rest of a puzzle is drawn from the generator that its language was.
pub data Invention { language: Language, rng: Rng }

// This restates the levels apart from `Level.allows`, so that a slip in either is found.
pub spec fn Language.keeps_to(self, level: Level?) -> Bool {
  rules = @grammar.rules
  agreements = (if rules.adjective_agreement == :bare { 0 } else { 1 })
    + (if rules.verb_agreement.target is none { 0 } else { 1 })
  match level {
    none => agreements <= 1
    some(:easy) => (rules.order.slots[0] == :subject or rules.order.slots[2] == :object)
      and rules.case == :accusative
      and not rules.marks_present
      and agreements == 0
      and @vocabulary.adjectives.is_empty()
    some(:medium) => rules.case != :ergative and agreements == 1
    some(:hard) => rules.order != :svo and agreements == 2
  }
}

// The two share neither their name nor the spelling of a stem.
spec fn Language.is_unlike(self, other: Language) -> Bool {
  @name != other.name and every part, letters in @grammar.lexicon {
    every other_part, other_letters in other.grammar.lexicon {
      letters != other_letters or part is :ending(_) or other_part is :ending(_)
    }
  }
}

// What a language's words look like. In a pattern, C is a consonant, V is a vowel and N is a
// consonant that may close a syllable. There are no sound changes, so each style's endings have to
// be easy to say after any of its stems.
table Style | stem_patterns: Str | ending_patterns: Str {
  open      | "CVCV CVCV CVNCV"  | "CV"
  closed    | "CVC CVC CVCVC"    | "VC"
  mixed     | "CVN CVCV CVCVN"   | "CV CV CVN"
}

type Sounds { style: Style, consonants: List<u8>, vowels: List<u8>, closers: List<u8> }

// There's no c, q or x, since readers of English disagree on how to say them.
const all_consonants = "bdfghjklmnprstvwyz"
const vowel_sets: List<Text> = ["aiu", "aeio", "aeiu", "aeiou", "aeiou"]

fn pick<T: Copy>(edit rng: Rng, items: [T]) -> T {
  rng.choice(items) else panic("there's always something to choose from")
}

fn invent_rules(edit rng: Rng, level: Level?) -> Rules {
  if level is some(grade) {
    return pick(edit rng, grammar.repertoire().filter(rules => grade.allows(rules)))
  }

  // An ungraded language has at most one kind of agreement, since two are a lot for a beginner.
  // Rivals may still have both.
  rules = pick(edit rng, grammar.repertoire())
  match rng.below(5) {
    0 => Rules { ..rules, adjective_agreement: :bare, verb_agreement: :absent }
    1 | 2 => Rules { ..rules, adjective_agreement: :bare }
    else => Rules { ..rules, verb_agreement: :absent }
  }
}

fn invent_vocabulary(edit rng: Rng, level: Level?) -> Vocabulary {
  nouns = rng.sample(Noun.all, 4)
  transitive = rng.sample(Verb.all.filter(verb => verb.takes_object), 2)
  intransitive = rng.sample(Verb.all.filter(verb => not verb.takes_object), 2)
  adjectives = rng.sample(Adjective.all, if level == :easy { 0 } else { 2 })
  Vocabulary { nouns, verbs: transitive + intransitive, adjectives }
}

fn stems_of(vocabulary: Vocabulary) -> List<Part> {
  vocabulary.nouns.map(noun => Part.noun(noun))
    + vocabulary.verbs.map(verb => Part.verb(verb))
    + vocabulary.adjectives.map(adjective => Part.adjective(adjective))
}

fn endings_of(rules: Rules) -> List<Part> {
  var endings: List<Ending> = [:plural, :case]
  for tense in Tense.all {
    if tense != :present or rules.marks_present { endings.push(:tense(tense)) }
  }

  if rules.verb_agreement != :absent { endings.push(:agreement) }
  endings.map(ending => Part.ending(ending))
}

fn invent_sounds(edit rng: Rng, consonant_count: Size) -> Sounds {
  Sounds {
    style: pick(edit rng, Style.all),
    consonants: rng.sample(all_consonants.bytes, consonant_count),
    vowels: copy pick(edit rng, vowel_sets).bytes,
    closers: rng.sample("lmnrs".bytes, 3),
  }
}

// Fills in one of the patterns, with `first` as its first consonant.
fn Sounds.coin(self, edit rng: Rng, patterns: Str, first: u8) -> Text {
  var letters = "", unused: u8? = first
  for kind in pick(edit rng, patterns.words().list()).bytes {
    letters.push(match kind {
      'C' => unused.take() else pick(edit rng, @consonants)
      'V' => pick(edit rng, @vowels)
      else => pick(edit rng, @closers)
    })
  }

  letters
}

// Gives each part a different first consonant, so that they're easy to tell apart.
fn Sounds.coin_each(self, edit rng: Rng, patterns: Str, count: Size) -> List<Text> {
  require count <= @consonants.size

  var spellings = List<Text>()
  for first in rng.sample(@consonants, count) { spellings.push(@coin(edit rng, patterns, first)) }
  spellings
}

// A stem such as "dog" would mislead, since it would mean something else.
fn is_english(stem: Str) -> Bool {
  Noun.from_name(stem) is not none
    or Adjective.from_name(stem) is not none
    or Verb.all.any(verb => verb.name == stem or verb.past == stem)
}

fn is_usable(stems: [Text], endings: [Text]) -> Bool {
  // A beginner would take one part's letters inside a stem for that part.
  has_false_ending = stems.any(stem => endings.any(ending => stem.contains(ending)))
  has_false_stem = stems.any(stem => stems.any(other => other != stem and stem.contains(other)))
  if has_false_ending or has_false_stem or stems.any(stem => is_english(stem)) { return false }

  // A rude word may only appear once the parts are joined.
  not stems.any(stem => {
    endings.any(first => endings.any(second => is_rude("{stem}{first}{second}")))
  })
}

fn Language.clashes_with(self, other: Language) -> Bool {
  @name == other.name or @grammar.lexicon.any((part, letters) => {
    part is not :ending(_)
      and other.grammar.lexicon.any(
        (stem, spelling) => stem is not :ending(_) and spelling == letters
      )
  })
}

table stream_of(level: Level?) -> Stream {
  none          => :ungraded_puzzle
  some(:easy)   => :easy_puzzle
  some(:medium) => :medium_puzzle
  some(:hard)   => :hard_puzzle
}

fn invent_unlike(seed: u64, level: Level?, others: [Language]) -> Invention {
  claim result.language.keeps_to(level)
  claim every other in others { result.language.is_unlike(other) }

  var rng = stream_of(level).start(seed)
  rules = invent_rules(edit rng, level)
  vocabulary = invent_vocabulary(edit rng, level)
  stem_parts = stems_of(vocabulary)
  ending_parts = endings_of(rules)
  sounds = invent_sounds(edit rng, stem_parts.size + 2)
  loop {
    stems = sounds.coin_each(edit rng, sounds.style.stem_patterns, stem_parts.size)
    endings = sounds.coin_each(edit rng, sounds.style.ending_patterns, ending_parts.size)
    name = sounds.coin(edit rng, "CVCVCV CVNCVCV CVCVNCV", pick(edit rng, sounds.consonants))
    if is_rude(name) or not is_usable(stems, endings) { continue }

    var lexicon = Lexicon()
    for at, part in stem_parts { lexicon[part] = stems[at] }
    for at, part in ending_parts { lexicon[part] = endings[at] }
    tongue = Language {
      name: "{name[..1].upper_ascii()}{name[1..]}",
      vocabulary,
      grammar: Grammar { rules, lexicon },
    }

    if not others.any(other => tongue.clashes_with(other)) {
      return Invention { language: tongue, rng }
    }
  }
}

// One table's key mustn't spoil another's sheet, so each of a seed's languages avoids those that
// come before it.
pub fn invent(seed: u64, level: Level?) -> Invention {
  claim result.language.keeps_to(level)

  ungraded = invent_unlike(seed, none, [])
  if level is none { return ungraded }
  easy = invent_unlike(seed, :easy, [ungraded.language])
  if level == :easy { return easy }
  medium = invent_unlike(seed, :medium, [ungraded.language, easy.language])
  if level == :medium { return medium }
  invent_unlike(seed, :hard, [ungraded.language, easy.language, medium.language])
}

pub proof fn no_key_spoils_another_sheet(seed: u64, level: Level?, other: Level?) {
  require level != other
  claim if invent(seed, level) returns first {
    if invent(seed, other) returns second { first.language.is_unlike(second.language) }
  }
}

// Returns the words that say `sentence`, which has to keep to the language's vocabulary.
pub fn Language.say(self, sentence: Sentence) -> List<Text> {
  claim says(@grammar, sentence, result)

  @grammar.translate(sentence) else panic("a language spells every part of its own sentences")
}

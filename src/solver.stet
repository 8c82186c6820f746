// Works out what a set of examples leaves open. It sees only what the sheet shows, which is whole
// words and their English, so it has to find the rules, the stems and the endings for itself.
import ./grammar { Grammar, Lexicon, Part, Rules, Shape }
import ./sentence { Sentence, Vocabulary }

// A sentence in both languages.
pub data Pair { sentence: Sentence, words: List<Text> }

// Says that these parts, joined in order, spell this word.
data Equation { parts: Shape, word: Text }

// Adds to `found` every way to extend `lexicon` so that `parts` spell `letters`. A part has at
// least one letter.
fn add_splits(edit found: List<Lexicon>, take lexicon: Lexicon, parts: [Part], letters: Str) {
  part = parts.first() else {
    if letters.is_empty() { found.push(lexicon) }
    return
  }

  if lexicon.get(part) is some(known) {
    rest = letters.strip_prefix(known) else return
    add_splits(edit found, lexicon, parts[1..], rest)
    return
  }

  // The last part has to take all the letters that are left.
  if parts.size == 1 {
    if letters.is_empty() { return }
    lexicon[part] = letters
    found.push(lexicon)
    return
  }

  for size in 1..letters.size {
    var guess = copy lexicon
    guess[part] = letters[..size]
    add_splits(edit found, guess, parts[1..], letters[size..])
  }
}

// Returns none if the rules would give some example another number of words.
fn equations(rules: Rules, examples: [Pair]) -> List<Equation>? {
  var all = List<Equation>()
  for example in examples {
    shapes = rules.shapes(example.sentence)
    if shapes.size != example.words.size { return none }
    for at, parts in shapes { all.push(Equation { parts, word: example.words[at] }) }
  }

  all
}

// Returns every extension of the grammar's lexicon that fits the examples too.
fn fitting_lexicons(start: Grammar, examples: [Pair]) -> List<Lexicon> {
  var unsolved = equations(start.rules, examples) else return []

  var lexicons: List<Lexicon> = [start.lexicon]
  while lexicons.first() is some(known) {
    // Every guess is put off for as long as possible, or a wrong one would multiply before it's
    // found out. The lexicons all have the same parts, so the first stands for the rest.
    next =
      unsolved.find_min_by(equation => equation.parts.count(part => not known.has(part))) else break
    equation = unsolved.swap_remove(next)
    var found = List<Lexicon>()
    for lexicon in take lexicons {
      add_splits(edit found, lexicon, equation.parts, equation.word)
    }

    lexicons = found
  }

  lexicons
}

// Returns what remains of these grammars once they have to fit more examples.
pub fn narrow(grammars: [Grammar], examples: [Pair]) -> List<Grammar> {
  var fitting = List<Grammar>()
  for start in grammars {
    for lexicon in fitting_lexicons(start, examples) {
      fitting.push(Grammar { rules: start.rules, lexicon })
    }
  }

  fitting
}

// Returns every grammar in the repertoire that fits the examples.
pub fn fitting_grammars(examples: [Pair]) -> List<Grammar> {
  narrow(grammar.repertoire().map(rules => Grammar { rules, lexicon: Lexicon() }), examples)
}

// Returns every meaning that the grammar would say with these words.
pub fn readings(reader: Grammar, words: List<Text>) -> List<Sentence> {
  var possible = Vocabulary { nouns: [], verbs: [], adjectives: [] }
  for part, letters in reader.lexicon {
    if not words.any(word => word.starts_with(letters)) { continue }
    match part {
      :noun(noun) => possible.nouns.push(noun)
      :verb(verb) => possible.verbs.push(verb)
      :adjective(adjective) => possible.adjectives.push(adjective)
      :ending(_) => {}
    }
  }

  possible.sentences().filter(sentence => reader.translate(sentence) == words)
}

// How a grammar that fits the examples can differ from the key.
pub type Dissent =
  | cannot_say        // It needs a part that no example shows.
  | says(List<Text>)  // It puts the English into these other words.
  | reads(Sentence)   // It could also read the words this way.

// Returns none if the grammar translates the test as the key does, in both directions.
pub fn dissent(rival: Grammar, answer: Pair) -> Dissent? {
  words = rival.translate(answer.sentence) else return :cannot_say
  if words != answer.words { return :says(words) }
  other = try readings(rival, words).first_where(reading => reading != answer.sentence)
  :reads(other)
}

// Returns none if all of the grammars agree with the key.
pub fn first_dissent(rivals: [Grammar], answer: Pair) -> Dissent? {
  for rival in rivals {
    if dissent(rival, answer) is some(found) { return found }
  }

  none
}

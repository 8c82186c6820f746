// Decides whether a test is fair to pose, given the examples.
import ./grammar { Grammar, Part, Rules, Shape }
import ./solver { Dissent, Pair }

// Why a test has to be withheld.
pub type Doubt = too_little_shown(Part) | disputed(Dissent)

// Returns the different words of these sentences, each as its parts.
pub fn word_shapes(rules: Rules, pairs: [Pair]) -> List<Shape> {
  var shapes = List<Shape>()
  for pair in pairs {
    for shape in rules.shapes(pair.sentence) { shapes.push_unique(shape) }
  }

  shapes
}

// Returns the stems and endings that these sentences use.
pub fn parts_of(rules: Rules, pairs: [Pair]) -> List<Part> {
  Set.of(word_shapes(rules, pairs).flat_map(shape => shape)).keys()
}

// Returns how many more sightings a beginner needs of this part, having seen the words in `shown`.
// A stem has to be seen once. An ending has to be seen on two stems, or it wouldn't stand out.
pub fn missing_sightings(part: Part, shown: [Shape]) -> Int {
  first = shown.first_where(shape => shape.has(part))
    else return if part is :ending(_) { 2 } else { 1 }

  is_enough = part is not :ending(_) or shown.any(shape => shape.has(part) and shape[0] != first[0])
  if is_enough { 0 } else { 1 }
}

// Returns a part of the answer that the examples don't show enough of.
pub fn unshown_part(rules: Rules, examples: [Pair], answer: Pair) -> Part? {
  shown = word_shapes(rules, examples)
  for shape in rules.shapes(answer.sentence) {
    for part in shape {
      if missing_sightings(part, shown) > 0 { return part }
    }
  }

  none
}

// Holds the examples together with all that can be worked out from them.
pub type Evidence { pub readonly examples: List<Pair>, pub readonly rivals: List<Grammar> }

pub fn Evidence.new(take examples: List<Pair>) -> Evidence {
  rivals = solver.fitting_grammars(examples)
  Evidence { examples, rivals }
}

pub fn Evidence.add(edit self, example: Pair) {
  @rivals = solver.narrow(@rivals, [example])
  @examples.push(example)
}

// Returns none if the test is fair. `rules` are the true ones.
pub fn Evidence.doubt(self, rules: Rules, answer: Pair) -> Doubt? {
  if unshown_part(rules, @examples, answer) is some(part) { return :too_little_shown(part) }
  :disputed(try solver.first_dissent(@rivals, answer))
}

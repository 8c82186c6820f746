import ./asking
import ./drafting { make_puzzle }
import ./drawings { after_marker, height_of, painted_on, under_heading, view_of, written_on }
import ./levels { Level }
import ./referee
import ./samples { Limit, ask_in_english, shortened_puzzle }

fn words_under(svg: Str, heading: Str) -> List<Text> {
  under_heading(svg, heading).map(piece => piece.words)
}

// Returns the small print under the tests.
fn advice_on(svg: Str) -> List<Text> {
  written_on(svg).map(piece => piece.words).filter(words => {
    ["Compare", "Stuck?", "An ending"].any(start => words.starts_with(start))
  })
}

// The examples and the questions.

test "the sheet shows both sides of each example, and one side of each test" (
  seed: u64,
  level: Level?,
) {
  made = make_puzzle(seed, level: level)
  svg = draw(made)
  expect height_of(svg) == 1123 and view_of(svg) == (794, 1123)
  for at, example in made.examples {
    expect after_marker(svg, "{at + 1}")[..2]
      == [example.words.join(" "), example.sentence.english()]
  }

  expect words_under(svg, "Examples").size == 3 * made.examples.size
  letters_under = ["English", made.language.name].map(target => {
    words_under(svg, "Translate into {target}").filter(piece => piece.size == 1).join("")
  })

  expect letters_under == ["ABC", "DEF"]

  pieces = written_on(svg).map(piece => piece.words)
  for at, letter in ["A", "D", "B", "E", "C", "F"] {
    foreign = made.tests()[at].words.join(" ")
    english = made.tests()[at].sentence.english()
    expect after_marker(svg, letter)[0] == if at % 2 == 0 { foreign } else { english }
    expect not pieces.has(if at % 2 == 0 { english } else { foreign })
  }
}

// A club may keep only a seed, so a change to what a seed makes should be made on purpose. If this
// changes, so does the start of README.md.
test "seed 12 makes the sheet that README.md shows" {
  expect written_on(draw(make_puzzle(12))).map(piece => piece.words).join(" | ")
    == [
      "Decode Nibare | Seed 12",
      "Nobody speaks Nibare. It was invented for this sheet, and the examples hold all that you need.",
      "Its grammar has no exceptions. Each word is a stem, which may have endings, and there’s no word for “the”.",
      "Examples",
      "1 | pudubo napum | The frog sleeps.",
      "2 | pudubora fegi gonem | The frogs scare the tiger.",
      "3 | redesra pudubora bidam | The tiny frogs sneeze.",
      "4 | lala disbo vehumpo tike | The clever sailor tickled the cat.",
      "5 | lala disbo bidampo | The clever sailor sneezed.",
      "6 | pudubora fegili gonem | The frogs will scare the tiger.",
      "7 | lala disbo vehumli tike | The clever sailor will tickle the cat.",
      "8 | gonembo fegi lalara pudura | The tiger scares the clever frogs.",
      "Translate into English",
      "A | tikebora bidam",
      "B | lala tikebo vehumli pudura",
      "C | redesra gonembora fegipo tike",
      "Translate into Nibare",
      "D | The tigers will sleep.",
      "E | The cats scare the clever tigers.",
      "F | The tiny cats will tickle the sailors.",
      "Stuck? Find two examples that are nearly the same in English, and see what changes in Nibare.",
      "An ending can show how many, when, or who does what to whom. Watch the order of the words and the endings.",
      "Words and endings that you’ve worked out",
    ].join(" | ")
}

test "a withheld test isn't on the sheet, and nor is a heading with no tests" {
  made = make_puzzle(1, 5)
  pieces = written_on(draw(made)).map(piece => piece.words)
  expect made.tests().size == 1
  expect pieces.filter(piece => piece.starts_with("Translate")) == ["Translate into English"]
  for each in made.withheld() {
    expect not pieces.has(each.test.words.join(" "))
      and not pieces.has(each.test.sentence.english())
  }
}

// Hints and advice.

test "an easy sheet names the first minimal pair for each ending that a posed test uses" (
  seed: u64,
  limit: Limit?,
) {
  set_time_limit(120s)
  made = shortened_puzzle(seed, limit, :easy)
  asked = made.tests().map(test => test.sentence)
  topics: List<(Ending, Text, Bool)> = [
    (:case, "who does what to whom", asked.any(test => test.object is not none)),
    (
      :plural,
      "the plural",
      asked.any(test => test.subject.is_plural or test.object?.is_plural == true),
    ),
    (:tense(:past), "the past", asked.any(test => test.tense == :past)),
    (:tense(:future), "the future", asked.any(test => test.tense == :future)),
  ]

  expect advice_on(draw(made)) == topics.filter(topic => topic.2).map(((ending, words, _)) => {
    (first, second) = referee.minimal_pairs(made, ending).min() else panic("there's no pair")
    "Compare {first} and {second} to see {words}."
  })
}

test "an easy sheet gains a hint for an ending that only my own question uses" {
  plain = make_puzzle(0, 6, :easy)
  expect advice_on(draw(plain)) == ["Compare 1 and 2 to see the plural."]
  expect advice_on(draw(ask_in_english(plain, "The king chases the ghosts.")))
    == ["Compare 5 and 6 to see who does what to whom.", "Compare 1 and 2 to see the plural."]
}

test "a medium or hard sheet has general advice, and no hints" {
  advice = advice_on(draw(make_puzzle(12, level: each(Level.medium, :hard))))
  expect advice.map(line => copy line[..6]) == ["Stuck?", "An end"]
}

// A question of my own.

test "my own question is the last into the language, with the next letter and a line to write on" {
  (limit, letter) = each((none, "G"), (some(6), "E"))
  plain = make_puzzle(12, limit)
  (before, after) = (draw(plain), draw(ask_in_english(plain, " the CAT scares the  sailors")))
  for heading in ["Examples", "Translate into English"] {
    expect under_heading(after, heading) == under_heading(before, heading)
  }

  // The scratch box comes after the two lines of advice, but only if there's still room for it.
  others = words_under(before, "Translate into Nibare")
  at = others.find_where(words => words.starts_with("Stuck?")) else panic("there's no advice")
  pieces = under_heading(after, "Translate into Nibare")[..at + 4]
  expect pieces.map(piece => piece.words)
    == others[..at] + [letter, "The cat scares the sailors."] + others[at..at + 2]

  (question, advice) = (pieces[at + 1], pieces[at + 2])
  expect painted_on(after).count(box => box.height == 1 and question.y + 20 < box.y < advice.y) == 1
  expect not after.contains("tikebo fegi disra")
}

test "my own question gets the heading, if no other is into the language" {
  plain = make_puzzle(12, 6, :easy)
  expect not draw(plain).contains("Translate into Ratilhu")
  expect words_under(draw(ask_in_english(plain, "The ghost jumps.")), "Translate into Ratilhu")[..2]
    == ["B", "The ghost jumps."]
}

test "a sheet that has no room for my own question is shrunk to fit" {
  svg = draw(ask_in_english(make_puzzle(6, level: :easy), "The foxes will tickle the pirate."))
  expect after_marker(svg, "G")[0] == "The foxes will tickle the pirate."
  expect height_of(svg) == 1123 and view_of(svg).1 > 1123
  expect written_on(svg).all(piece => piece.y <= view_of(svg).1 - 48)
}

test "a withheld question of my own leaves no trace on the sheet" {
  plain = make_puzzle(12, 6)
  expect draw(ask_in_english(plain, "The cat scared the sailors.")) == draw(plain)
}

test "repeating a question is refused, with the letter that it has on that sheet" (
  seed: u64,
  limit: Limit?,
  level: Level?,
) {
  set_time_limit(120s)
  plain = shortened_puzzle(seed, limit, level)
  svg = draw(plain)
  for test in plain.tests() {
    english = test.sentence.english()
    expect asking.ask(plain, test.sentence) fails :as_question(letter, direction)
      and after_marker(svg, letter)[0]
        == if direction == :from_english { english } else { test.words.join(" ") }
  }
}

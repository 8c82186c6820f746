// Draws the sheet that a solver is handed.
import ./grammar { Ending }
import ./hints
import ./page { Page, left, letter_width, right, text_left }
import ./puzzle { Puzzle }
import ./questions { Direction, questions_of }

const example_height = 30
const question_height = 58

fn draw_examples(edit sheet: Page, shown: Puzzle) {
  longest = shown.examples.map(example => example.words.join(" ").size).max() else 0
  english_left = text_left + max(longest * letter_width + 16, 320)
  sheet.heading("Examples")
  for at, example in shown.examples {
    if at % 2 == 0 { sheet.shade(example_height) }
    middle = sheet.y + example_height / 2
    sheet.marker(middle, "{at + 1}")
    sheet.text(:foreign, text_left, middle + 5, example.words.join(" "))
    sheet.text(:body, english_left, middle + 5, example.sentence.english())
    sheet.y += example_height
  }
}

fn draw_questions(edit sheet: Page, shown: Puzzle, direction: Direction) {
  asked = questions_of(shown).filter(question => question.direction == direction)
  if asked.is_empty() { return }

  target: Text = if direction == :into_english { "English" } else { shown.language.name }
  sheet.heading("Translate into {target}")
  for question in asked {
    middle = sheet.y + 14
    sheet.marker(middle, question.letter)
    match direction {
      :into_english => sheet.text(:foreign, text_left, middle + 5, question.answer.words.join(" "))
      :from_english => sheet.text(:body, text_left, middle + 5, question.answer.sentence.english())
    }

    sheet.y += question_height
    sheet.rule(text_left, right, sheet.y - 6)
  }
}

fn draw_advice(edit sheet: Page, name: Str) {
  sheet.line(
    :note,
    "Stuck? Find two examples that are nearly the same in English, and see what changes in {name}.",
  )
  sheet.line(
    :note,
    "An ending can show how many, when, or who does what to whom. Watch the order of the words and the endings.",
  )
}

const hint_topics: List<(Ending, Text)> = [
  (:case, "who does what to whom"),
  (:plural, "the plural"),
  (:tense(:past), "the past"),
  (:tense(:future), "the future"),
]

fn draw_hints(edit sheet: Page, shown: Puzzle) {
  for (ending, topic) in hint_topics {
    (first, second) = hints.find(shown, ending) else continue
    sheet.line(:note, "Compare {first + 1} and {second + 1} to see {topic}.")
  }
}

fn draw_scratch_space(edit sheet: Page) {
  gap = 16
  if sheet.room() < gap + question_height { return }

  sheet.y += gap
  sheet.shade(sheet.room())
  sheet.text(:note, left + 12, sheet.y + 20, "Words and endings that you’ve worked out")
  sheet.y += sheet.room()
}

pub fn draw(shown: Puzzle) -> Text uses nothing {
  name = shown.language.name
  var sheet = Page(shown, "Decode {name}")
  sheet.line(
    :body,
    "Nobody speaks {name}. It was invented for this sheet, and the examples hold all that you need.",
  )
  sheet.line(
    :body,
    "Its grammar has no exceptions. Each word is a stem, which may have endings, and there’s no word for “the”.",
  )
  draw_examples(edit sheet, shown)
  for direction in Direction.all { draw_questions(edit sheet, shown, direction) }

  sheet.y += 12
  if shown.level == :easy { draw_hints(edit sheet, shown) } else { draw_advice(edit sheet, name) }
  draw_scratch_space(edit sheet)
  sheet.svg()
}

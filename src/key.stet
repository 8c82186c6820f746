// Draws the answer key, which splits each word into labeled parts.
import ./fairness { Evidence }
import ./grammar { Grammar, Part }
import ./page { Page, left, letter_width, right, text_left }
import ./puzzle { Puzzle }
import ./questions { questions_of }
import ./sentence { Sentence }
import ./summary { RuleLine }

const row_height = 39
const reason_height = 22
const word_gap = 10

// The English has the last 190 pixels of a row, which hold about this many letters.
const english_left = right - 190
const english_line_size = 32

table color_of(part: Part) -> Str {
  :ending(:plural)    => "#ffe08a"
  :ending(:case)      => "#ffb9b0"
  :ending(:tense(_))  => "#aed8f7"
  :ending(:agreement) => "#bfe6ae"
  else                => "#e4e6eb"
}

// Draws one word as a run of touching tiles, and returns where it ends.
fn draw_word(edit key: Page, truth: Grammar, parts: [Part], start: Int) -> Int {
  // Both kinds of agreement give a sentence up to seven endings, which would run into its English.
  padding = if truth.rules.has_both_agreements() { 6 } else { 8 }
  var x = start
  for part in parts {
    letters = truth.spelling(part)
    label = summary.label(truth.rules.case, part)
    width = max(letters.size * letter_width, label.size * 7) + padding
    key.box(x, key.y + 3, width, 20, color_of(part))
    key.text(:foreign, x + width / 2, key.y + 18, letters, :middle)
    key.text(:label, x + width / 2, key.y + 34, label, :middle)
    x += width
  }

  x
}

// A long sentence breaks before its object.
fn draw_english(edit key: Page, english: Str) {
  if english.size > english_line_size and english.cut_text(" the ") is (start, some(object)) {
    key.text(:note, english_left, key.y + 17, start)
    key.text(:note, english_left, key.y + 31, "the {object}")
  } else {
    key.text(:note, english_left, key.y + 17, english)
  }
}

// A sentence that isn't on the sheet has no marker.
fn draw_sentence(edit key: Page, truth: Grammar, marker: Str?, sentence: Sentence) {
  if marker is some(name) { key.marker(key.y + 13, name) }
  var x = text_left
  for parts in truth.rules.shapes(sentence) { x = draw_word(edit key, truth, parts, x) + word_gap }
  draw_english(edit key, sentence.english())
  key.y += row_height
}

// Only a graded key stars the rules that the examples don't settle.
fn starred_rules(shown: Puzzle, rules: [RuleLine]) -> List<RuleLine> {
  if shown.level is none { return [] }

  evidence = Evidence(shown.examples)
  rules.filter(rule => summary.is_unsettled(evidence, rule))
}

fn draw_rules(edit key: Page, shown: Puzzle) {
  rules = summary.describe_rules(shown.language.grammar)
  starred = starred_rules(shown, rules)
  key.heading("How it works")
  for rule in rules {
    key.line(:body, if starred.has(rule) { "{rule.text} *" } else { rule.text })
  }

  if not starred.is_empty() { key.line(:note, "* The examples don’t settle all of this.") }
}

fn draw_dictionary(edit key: Page, truth: Grammar) {
  columns = 4
  line_height = 19
  parts = truth.lexicon.keys()
  rows = parts.size.ceil_div(columns)
  key.y += 12
  key.shade(rows * line_height + 12)
  for at, part in parts {
    x = left + 12 + at / rows * ((right - left - 12) / columns)
    y = key.y + (at % rows + 1) * line_height + 1
    key.text(:foreign, x, y, summary.headword(truth, part))
    key.text(:note, x + 6 * letter_width, y, summary.meaning(truth.rules.case, part))
  }

  key.y += rows * line_height + 12
}

fn draw_withheld(edit key: Page, shown: Puzzle) {
  if shown.withheld().is_empty() { return }

  truth = shown.language.grammar
  key.heading("Withheld from the sheet")
  for each in shown.withheld() {
    draw_sentence(edit key, truth, none, each.test.sentence)
    key.text(:note, text_left, key.y + 11, summary.describe_doubt(truth, each.doubt))
    key.y += reason_height
  }
}

pub fn draw(shown: Puzzle) -> Text uses nothing {
  truth = shown.language.grammar
  var key = Page(shown, "Key to {shown.language.name}")
  key.heading("Answers")
  for question in questions_of(shown) {
    draw_sentence(edit key, truth, question.letter, question.answer.sentence)
  }

  draw_rules(edit key, shown)
  draw_dictionary(edit key, truth)

  key.heading("Examples")
  for at, example in shown.examples { draw_sentence(edit key, truth, "{at + 1}", example.sentence) }
  draw_withheld(edit key, shown)
  key.svg()
}

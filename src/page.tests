import ./drafting { make_puzzle }
import ./drawings { height_of, top_of, view_of, width_of, written_on }
import ./key
import ./levels { Level }
import ./rudeness { rude_words_on }
import ./samples { Limit, ask_in_english, shortened_puzzle, with_sample_question }
import ./sheet

fn expect_polite_pages(made: Puzzle) {
  expect rude_words_on(sheet.draw(made)) == []
  expect rude_words_on(key.draw(made)) == []
}

// Size and margins.

test "a page is A4 however much is on it, and shows all of it with a margin" (lines: u8) {
  var page = Page(make_puzzle(0), "Test")
  for at in 0..Int(lines) { page.line(:body, "Line {at}") }

  svg = page.svg()
  expect (width_of(svg), height_of(svg)) == (794, 1123)

  (view_width, view_height) = view_of(svg)
  expect written_on(svg)
    .all(piece => piece.x <= view_width - margin and piece.y <= view_height - margin)

  // It shrinks no more than it has to.
  expect view_height == max(1123, page.y + margin)
  expect (view_width * 1123 - view_height * 794).abs() < 1123
}

test "with my own question, each page is one polite A4, and shows all that's on it" (
  seed: u64,
  limit: Limit?,
  level: Level?,
  choice: u16,
) {
  set_time_limit(120s)
  made = with_sample_question(shortened_puzzle(seed, limit, level), choice)
  expect_polite_pages(made)
  for svg in [sheet.draw(made), key.draw(made)] {
    expect (width_of(svg), height_of(svg)) == (794, 1123)
    expect written_on(svg).all(piece => piece.y <= view_of(svg).1 - margin)
  }
}

// The heading.

test "the numbers at the top of either page make that same puzzle again" (
  seed: u64,
  limit: Limit,
  level: Level?,
) {
  set_time_limit(120s)
  made = shortened_puzzle(seed, limit, level)
  tops = [sheet.draw(made), key.draw(made)].map(svg => top_of(svg).join(" ").replace(",", ""))
  numbers = tops.map(top => top.words().filter_map(word => word.to_u64()))
  named = tops.map(top => top.words().filter_map(word => Level.from_name(word)))
  expect numbers[0] == numbers[1] and named[0] == named[1]
  expect make_puzzle(numbers[0][0], numbers[0].get(1).map(count => Size(count)), named[0].first())
    == made
}

test "both pages quote my own question at the top, above the rest of their heading" {
  plain = make_puzzle(12, each(none, some(6)))
  made = ask_in_english(plain, "the cat scares the sailors")
  for (before, after) in [
    (sheet.draw(plain), sheet.draw(made)),
    (key.draw(plain), key.draw(made)),
  ] {
    expect top_of(after) == top_of(before) + ["Extra question: The cat scares the sailors."]

    heights = written_on(after)[1..top_of(after).size].map(piece => piece.y)
    expect heights == [124, 108, 92][..heights.size]
  }
}

// Rude words.

test "nothing on either page is rude" (seed: u64, limit: Limit, level: Level?) {
  set_time_limit(120s)
  expect_polite_pages(shortened_puzzle(seed, limit, level))
}

// Without the rude list, each of these seeds would have a slur or another rude word on its pages.
test "a seed whose first spelling is rude has polite pages" {
  expect_polite_pages(make_puzzle(each(7, 249, 1007, 1040, 1750, 54084, 69821)))
}

test "a key whose rival could spell a rude word is polite" {
  (seed, limit) = each((u64(747), 7), (2414, 5), (4286, 6))
  expect_polite_pages(make_puzzle(seed, limit))
}

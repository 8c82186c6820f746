import ./drafting { make_puzzle }
import ./fairness { Evidence }
import ./levels { Level }
import ./puzzle { Withheld }
import ./questions { Question }
import ./samples { Limit, ask_in_english, shortened_puzzle }
import ./solver { Pair }
import ./soundness { expect_sound }

test "my own question comes last, or is withheld or refused, and the rest stays as it is" (
  seed: u64,
  limit: Limit?,
  level: Level?,
  choice: u16,
) {
  set_time_limit(120s)
  plain = shortened_puzzle(seed, limit, level)
  asked = samples.sample_sentence(plain, choice)
  answer = Pair { sentence: asked, words: plain.language.say(asked) }
  if plain.examples.has(answer) or plain.tests().has(answer) {
    expect ask(plain, asked) fails _
    return
  }

  made = ask(plain, asked)
  expect made.examples == plain.examples
  expect_sound(made)
  if Evidence(plain.examples).doubt(plain.language.grammar.rules, answer, level) is some(doubt) {
    expect questions_of(made) == questions_of(plain)
    expect made.withheld().count(each => each == Withheld { test: answer, doubt }) == 1
  } else {
    letter = "ABCDEFG"[plain.tests().size..][..1]
    expect questions_of(made)
      == questions_of(plain) + [Question { letter, direction: :from_english, answer }]
    expect made.withheld() == plain.withheld()
  }
}

test "my own question is withheld if the examples don't settle it" {
  plain = make_puzzle(12, 6)
  made = ask_in_english(plain, "The cat scared the sailors.")
  expect made.own_question == :withheld(made.withheld()[2])
  expect questions_of(made) == questions_of(plain)
  expect made.withheld().map(each => each.test.sentence.english())[2..]
    == ["The cat scared the sailors."]
  expect made.withheld()[2].doubt == :too_little_shown(:ending(:tense(:past)))
}

test "asking for a test that's withheld only records that I asked" {
  plain = make_puzzle(12, 6)
  again = plain.withheld()[each(0, 1)]
  made = ask(plain, again.test.sentence)
  expect made.own_question == :withheld(again)
  expect made.tests() == plain.tests() and made.withheld() == plain.withheld()
  expect (made.seed, made.level, made.is_shortened, made.language, made.examples)
    == (plain.seed, plain.level, plain.is_shortened, plain.language, plain.examples)
}

test "my own question is refused if the sheet already has it, in either language" {
  plain = make_puzzle(12)
  expect ask_in_english(plain, "The frog sleeps.") fails :as_example(1)
  expect ask_in_english(plain, "The tiger scares the clever frogs.") fails :as_example(8)
  expect ask_in_english(plain, "The tiny tigers scared the cat.") fails :as_question(
    "C",
    :into_english,
  )
  expect ask_in_english(plain, "The tigers will sleep.") fails :as_question("D", :from_english)
}

# Decode an Invented Language

Makes translation puzzles for a linguistics club. From a seed it invents a tiny language, picks about
eight example sentences, and saves two A4 pages as SVG: a sheet with six test sentences, and a key
that explains the grammar and splits each word into labeled parts. Seed 12 begins:

    pudubo napum              The frog sleeps.
    pudubora fegi gonem       The frogs scare the tiger.
    redesra pudubora bidam    The tiny frogs sneeze.

## Running it

    stet build -o tmp/decode

    tmp/decode 12 -o out                    # saves out/puzzle-12.svg and out/puzzle-12-key.svg
    tmp/decode -o out                       # a new puzzle, whose seed is printed on its pages
    tmp/decode 12 -o out --max-examples 6   # a shorter one, whose key says what was withheld and why
    tmp/decode 12 -o out --level easy       # saves out/puzzle-12-easy.svg and its key
    tmp/decode 12 -o out --level all        # easy, medium and hard: six pages for one meeting
    tmp/decode 12 -o out --ask "The sailors will scare the tiny cat."   # adds a question of your own

Without `-o` it saves in the working folder. Open the files in a browser to print them, on A4 or
scaled to fit. The exit code is 1 if `--max-examples` leaves no fair test, 2 for a wrong command line,
and 3 if a page can't be saved. The files' names are printed once all are saved. With
`--level all`, a limit that leaves any level without a test saves nothing. The message about a limit
that's too low names the seed, even one that was drawn, and a limit that works. An option that's given
twice makes the command line wrong, even if both values are the same.

Words and names avoid a fixed list of rude pieces. No list is complete, so a sheet is still worth
reading before it's handed out.

To make a puzzle again, give the seed that's on its pages, and the level if they name one. If they
also say "Shortened to 5 examples", add `--max-examples 5`. If they quote an "Extra question", give
it to `--ask`.

## Levels

| Level | Its language |
|-|-|
| easy | subject before object, an ending on the object, and no present ending, agreement or adjective |
| medium | never ergative, with agreement on adjectives or on verbs, but not both |
| hard | both kinds of agreement, and never subject-verb-object |

A seed's three levels and its ungraded puzzle are four languages, with different names and stems.

A graded puzzle gives more clues. If a test's noun has an adjective, each of its endings is in some
example on a noun with an adjective. At easy, each ending in a test has a minimal pair, which is two
examples that differ only in what that ending shows, and a hint on the sheet says which two. A graded
key stars each rule that the examples don't settle in full.

## A question of your own

`--ask SENTENCE` adds a last question into the language, and the key answers it. The examples and the
other questions stay as they are. It needs a seed, and works with `--max-examples` and any one level,
but not `--level all`. The files' names gain "-ask" and the sentence's words, as in
puzzle-12-ask-the-cats-sleep.svg, so each question has its own pages.

The sentence uses the words in the key's dictionary: a subject, a verb in any tense, and an object if
the verb takes one, with at most one adjective and no noun twice. Capitals, extra spaces and a missing
full stop don't matter. For any other sentence, nothing is saved and the exit code is 2.

Your question has to be as fair as the others:
- If the examples don't settle it, it's withheld. A message tells you, and the key says why. That
  happens to a few sentences in a hundred, and far more often in a shortened puzzle.
- If it's an example, or the answer to a question into English, the sheet would give it away. Nothing
  is saved, and the exit code is 2.
- If it's already a question into the language, it's refused in the same way, with that one's letter.

## How a puzzle is made

The repertoire has 3,024 sets of rules:

| Rule | Choices |
|-|-|
| Word order | any of the six orders of subject, verb and object |
| Who does what to whom | an ending on the object, on the subject, or on the subject only if there's an object |
| Plural | an ending before or after that one |
| Tense | endings for past and future, and perhaps for the present |
| Adjectives | before or after the noun, repeating none of its endings, its plural, or all of them |
| Verb agreement | none, or with a plural subject, object or either, before or after the tense ending |

A grammar is a set of rules and a spelling for each stem and ending. The program solves its own
puzzle from the whole words and their English, trying all the rules and every way to split the words.
It adds contrasting examples until the grammars that fit agree on the tests, and then drops the
examples that turn out to be spare.

## What's proved, and what's only tested

Proved, for every puzzle that's made, where a question of your own counts as a test:
- **A test has one answer, in both directions.** Every grammar in the repertoire that fits the
  examples puts its English into the key's words, and none reads those words as another sentence.
  Readings with a stem or an ending that no example shows aren't counted.
- **Every stem and ending in a test is in the examples,** and each ending is on two different stems.
- **A graded test has the clues** that "Levels" describes.
- **No test is an example,** in either language.
- **No sentence is asked twice,** in the same direction or in both.
- **Every sentence follows the language's grammar:** the examples, the tests and the withheld tests.
- **A test is withheld only if it fails one of the first three points, and the reason is true.**
- **A graded language keeps to its level,** and a limit doesn't change the language.
- **No two of a seed's four languages share a name or a stem's spelling.**
- **Hints are true.** An easy puzzle has one for each ending in its posed tests, and no others. Each
  names a minimal pair for its ending.
- **Stars are true.** A rule earns one just if some grammar that fits the examples would have a
  different line in the key, or none.
- **No example is padding.** Without any one of them, a posed test would have to be withheld, or
  another example would have nothing close to be compared with.
- **Your own question is the sentence that you typed,** apart from capitals, spaces and the full stop.
  Unless it's withheld, it's the last question into the language. Adding it to a puzzle doesn't change
  the language, the examples or the other questions.
- Any sentence that a puzzle could use in that language is understood. It's refused just if it's an
  example or one of the sheet's questions, in either direction.
- There's at least one test, and no more examples than the limit.
- Each posed test becomes a question, and there are no other questions.
- Of the drafts that are compared for a shortened puzzle, the one picked has the most tests within the
  limit. That every draft is compared, and that the one picked is saved, is only tested.
- The files' names are printed only after the saving, so a closed output pipe can't cut it short.

The proofs have these limits:
- **They start after the command line is read.** It's only tested that your seed, level, limit and
  sentence are passed on, and that `--ask` adds to the same puzzle that you'd get without it.
- **They stop before the pages are drawn.** Putting the sentences, hints, stars and reasons on the
  pages is only tested.
- They trust the code's own definitions of the grammar rules and their wording, English sentences,
  minimal pairs, close contrasts, which sentences a puzzle could use, and what typing is ignored.
- They don't say that a run finishes, or that it never crashes.

The compiler checks that making and drawing a puzzle read no clock, file or outside random number.

Only tested:
- Each rule means what the table above and the key say. All 3,024 sets of rules are compared with a
  model that translates from the key's wording alone.
- A close contrast is what NOTES.md says, and each example has one.
- A minimal pair is what NOTES.md says, a hint names the first one, and a missing clue names the test's
  first such ending. These are compared with a separate model.
- No two puzzles share a file name, and two questions can be asked at once in one folder.
- `--level all` saves what three runs would, or else nothing, and suggests the smallest limit that works.
- The seed and the limit that a message suggests do make a puzzle, and a repeated option saves nothing.
- A seed makes a puzzle at all, with six different tests, and none withheld unless you limit the
  examples. The examples chosen under a limit may settle fewer tests than others would.
- The English has the right form of every noun and verb, and no two meanings share a sentence.
- `--ask` ignores just what it should, refuses a word that the language lacks, two adjectives or a noun
  twice, and says what's wrong. Your question gets the next letter, and a withheld one is listed once.
  A repeated question is refused with the letter that it has on that sheet.
- The pages are right. The tests read back the sheet's sentences, and the key's tiles, labels, rules,
  dictionary and reasons for withholding. Withheld tests are read back as answers are. How the pages
  look isn't tested, beyond their size and margins, and the colors and spacing of the key's rows.
- No word or language name on either page has a piece from the rude list, even in a rival's words
  that the key quotes. Each piece is tried, against a second copy of the list.
- About sixty seeds' sheets, full and shortened, are byte for byte what they were before that list grew.
  Their keys are what they were before there were levels. Twelve seeds' graded pages are what they
  were before there was `--ask`, apart from three languages that could spell a rude piece.
- Seed 579, which a careless search makes slow, takes under three times as long as seed 12.
- What's printed at the top of either page makes the same puzzle again. A withheld question of your own
  isn't quoted there, since the sheet is the same without it.
- A language's vocabulary and spelling keep to the rules in NOTES.md.

# Decode an Invented Language

Makes translation puzzles for a linguistics club. From a seed it invents a tiny language, picks about
eight example sentences, and saves two A4 pages as SVG: a sheet with six test sentences, and a key
that explains the grammar and splits each word into labeled parts. Seed 12 begins:

    pudubo napum              The frog sleeps.
    pudubora fegi gonem       The frogs scare the tiger.
    redesra pudubora bidam    The tiny frogs sneeze.

## Running it

    stet build -o tmp/decode

    tmp/decode 12 -o out                    # saves out/puzzle-12.svg and out/puzzle-12-key.svg
    tmp/decode -o out                       # a new puzzle, whose seed is printed on its pages
    tmp/decode 12 -o out --max-examples 6   # a shorter one, whose key says what was withheld and why
    tmp/decode 12 -o out --level easy       # saves out/puzzle-12-easy.svg and its key
    tmp/decode 12 -o out --level all        # easy, medium and hard: six pages for one meeting
    tmp/decode 12 -o out --ask "The sailors will scare the tiny cat."   # adds a question of your own

Without `-o` it saves in the working folder. Open the files in a browser to print them, on A4 or
scaled to fit. The exit code is 1 if `--max-examples` leaves no fair test, 2 for a wrong command line,
and 3 if a page can't be saved. The files' names are printed once all are saved. With
`--level all`, a limit that leaves any level without a test saves nothing.

Words and names avoid a fixed list of rude pieces. No list is complete, so a sheet is still worth
reading before it's handed out.

To make a puzzle again, give the seed that's on its pages, and the level if they name one. If they
also say "Shortened to 5 examples", add `--max-examples 5`. If they quote an "Extra question", give
it to `--ask`.

## Levels

| Level | Its language |
|-|-|
| easy | subject before object, an ending on the object, and no present ending, agreement or adjective |
| medium | never ergative, with agreement on adjectives or on verbs, but not both |
| hard | both kinds of agreement, and never subject-verb-object |

A seed's three levels and its ungraded puzzle are four languages, with different names and stems.

A graded puzzle gives more clues. If a test's noun has an adjective, each of its endings is in some
example on a noun with an adjective. At easy, each ending in a test has a minimal pair, which is two
examples that differ only in what that ending shows, and a hint on the sheet says which two. A graded
key stars each rule that the examples don't settle in full.

## A question of your own

`--ask SENTENCE` adds a last question into the language, and the key answers it. The examples and the
other questions stay as they are, and the files' names gain "-ask". It needs a seed, and works with
`--max-examples` and any one level, but not `--level all`.

The sentence uses the words in the key's dictionary: a subject, a verb in any tense, and an object if
the verb takes one, with at most one adjective and no noun twice. Capitals, extra spaces and a missing
full stop don't matter. For any other sentence, nothing is saved and the exit code is 2.

Your question has to be as fair as the others:
- If the examples don't settle it, it's withheld. A message tells you, and the key says why. That
  happens to a few sentences in a hundred, and far more often in a shortened puzzle.
- If it's an example, or the answer to a question into English, the sheet would give it away. Nothing
  is saved, and the exit code is 2.

## How a puzzle is made

The repertoire has 3,024 sets of rules:

| Rule | Choices |
|-|-|
| Word order | any of the six orders of subject, verb and object |
| Who does what to whom | an ending on the object, on the subject, or on the subject only if there's an object |
| Plural | an ending before or after that one |
| Tense | endings for past and future, and perhaps for the present |
| Adjectives | before or after the noun, repeating none of its endings, its plural, or all of them |
| Verb agreement | none, or with a plural subject, object or either, before or after the tense ending |

A grammar is a set of rules and a spelling for each stem and ending. The program solves its own
puzzle from the whole words and their English, trying all the rules and every way to split the words.
It adds contrasting examples until the grammars that fit agree on the tests, and then drops the
examples that turn out to be spare.

## What's proved, and what's only tested

Proved, for every puzzle that's made, where a question of your own counts as a test:
- **A test has one answer, in both directions.** Every grammar in the repertoire that fits the
  examples puts its English into the key's words, and none reads those words as another sentence.
  Readings with a stem or an ending that no example shows aren't counted.
- **Every stem and ending in a test is in the examples,** and each ending is on two different stems.
- **A graded test has the clues that its level calls for.**
- **No test is an example,** in either language.
- **Every sentence follows the language's grammar:** the examples, the tests and the withheld tests.
- **A test is withheld only if it fails one of the first three points, and the reason is true.** Either
  the part that's named isn't shown enough, or there's a grammar that fits the examples and differs as
  stated. It says other words, has another reading, or needs an ending that the examples don't show.
  Only if neither is so, the reason is a clue that the test needs and the examples lack.
- **A graded language keeps to its level,** and a limit doesn't change the language.
- **No two of a seed's four languages share a name or a stem's spelling.**
- An easy puzzle has a hint for an ending just if a posed test uses it, and the hint's two examples are
  a minimal pair for that ending. Putting the hints on the sheet is only tested.
- The function that decides on a star says yes just if some grammar that fits the examples lacks that
  line. Putting the stars and their note on the key is only tested.
- **No example is padding.** Without any one of them, a posed test would have to be withheld, or
  another example would lose its only close contrast.
- **Your own question is the sentence that you typed,** apart from capitals, spaces and the full stop.
  It's listed last, out of English, unless it's withheld. The language, the examples and the other
  questions don't change.
- Any sentence that a puzzle could use in that language is understood. It's then refused just if it's
  an example or the answer to a question into English.
- There's at least one test, and no more examples than `--max-examples` allows. The list of questions
  that both pages draw from has each posed test and nothing else, and is as long as the list of tests.
- The function that chooses among a shortened puzzle's drafts picks one with the most tests, of those
  within the limit. That it's given every draft, and that its choice is used, is only tested.
- No file's name is printed before a save, so a closed pipe can't leave a sheet without its key.

The proofs stop at the puzzle's data, where a meaning is a subject, a verb, a tense and perhaps an
object. They take the rules and their wording, what makes a minimal pair, the count of changes
between two sentences, which sentences a puzzle could use, and how typing is tidied, as the code has them.
They don't say that a run finishes without a panic.

The compiler checks that making and drawing a puzzle read no clock, file or outside random number.

Only tested:
- Each rule means what the table above and the key say. All 3,024 sets of rules are compared with a
  model that translates from the key's wording alone.
- A close contrast is what NOTES.md says, and each example has one.
- A minimal pair is what NOTES.md says, a hint names the first one, and a missing clue names the test's
  first such ending. These are compared with a separate model.
- `--level all` saves what three runs would, or else nothing, and suggests the smallest limit that works.
- A seed makes a puzzle at all, with six different tests, and none withheld unless you limit the
  examples. The examples chosen under a limit may settle fewer tests than others would.
- The English has the right form of every noun and verb, and no two meanings share a sentence.
- `--ask` ignores just what it should, refuses a word that the language lacks, two adjectives or a noun
  twice, and says what's wrong. Your question gets the next letter, and a withheld one is listed once.
- The pages are right. The tests read back the sheet's sentences, and the key's tiles, labels, rules,
  dictionary and reasons for withholding. Withheld tests are read back as answers are. How the pages
  look isn't tested, beyond their size and margins, and the colors and spacing of the key's rows.
- No word or language name on either page has a piece from the rude list, even in a rival's words
  that the key quotes. Each piece is tried, against a second copy of the list.
- About sixty seeds' sheets, full and shortened, are byte for byte what they were before that list grew.
  Their keys are what they were before there were levels. Twelve seeds' graded pages are what they
  were before there was `--ask`.
- Seed 579, which a careless search makes slow, takes under three times as long as seed 12.
- What's printed at the top of either page makes the same puzzle again. A withheld question of your own
  isn't quoted there, since the sheet is the same without it.
- A language's vocabulary and spelling keep to the rules in NOTES.md.

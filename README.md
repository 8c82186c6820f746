# Decode an Invented Language

This program makes translation puzzles for a linguistics club. Each puzzle is in a tiny language that
was invented for it, so nobody can have seen it before. Solvers study about eight example sentences,
work out the words and the grammar, and then translate six more sentences, which are called the tests.

You get two pages: a sheet to hand out, and a key that explains the grammar and splits each word into
labeled parts. A number called the seed decides the puzzle. The examples of seed 12 begin like this:

    pudubo napum              The frog sleeps.
    pudubora fegi gonem       The frogs scare the tiger.
    redesra pudubora bidam    The tiny frogs sneeze.

## Making and printing a puzzle

You need the Stet toolchain. In this folder, build the program once, and then give it a seed:

    stet build -o tmp/decode
    tmp/decode 12 -o out

It saves the sheet and the key in the folder `out`, and prints their names:

    out/puzzle-12.svg
    out/puzzle-12-key.svg

Open each file in a web browser and print it, either on A4 or scaled to fit your paper. The invented
words avoid a list of rude pieces, but no list is complete, so read a sheet before you hand it out.

Here are the other things that you can ask for. Without `-o`, the pages go in the working folder.

| Command | What it does |
|-|-|
| `tmp/decode -o out` | It draws a new seed, which is printed on both pages. |
| `tmp/decode 12 -o out --level easy` | It makes an easy puzzle, and saves it as `puzzle-12-easy.svg`. |
| `tmp/decode 12 -o out --level all` | It makes an easy, a medium and a hard puzzle, for one meeting. |
| `tmp/decode 12 -o out --max-examples 6` | It makes a shorter puzzle, with at most six examples. |
| `tmp/decode 12 -o out --ask "The cats sleep."` | It adds a question of your own. |

To make a puzzle again, give the seed that's on its pages, and the level if they name one. If they
also say "Shortened to 5 examples", add `--max-examples 5`. If they quote an "Extra question", give
it to `--ask`.

The exit code is 1 if `--max-examples` is too low, 2 if the command line is wrong, and 3 if a page
can't be saved. Giving an option twice is wrong, even if both values are the same.

### Levels

A puzzle is ungraded unless you choose a level. A seed's three levels and its ungraded puzzle are four
languages, with different names and stems.

| Level | Its language |
|-|-|
| easy | The subject comes before the object, and the object takes an ending. There's no present ending, agreement or adjective. |
| medium | Either adjectives or verbs agree with nouns, but not both. It's never ergative, which means marking a subject only if there's an object. |
| hard | Both adjectives and verbs agree with nouns, and the order is never subject, verb, object. |

A graded puzzle gives more clues. If a test's noun has an adjective, each of its endings is in some
example on a noun with an adjective. At easy, each ending in a test has a minimal pair, which is two
examples that differ only in what that ending shows, and a hint on the sheet says which two. A graded
key stars each rule that the examples don't settle in full.

### A shorter puzzle

Fewer examples may not be enough for all six tests. A test that would be unfair is withheld, which
means that it's left off the sheet and the key says why. If a limit would leave no test, nothing is
saved, and a message names the seed and a limit that works. With `--level all`, that happens if any
level would have no test.

### A question of your own

`--ask` adds your sentence as the last question into the language, and the key answers it. The examples
and the other questions stay as they are. It needs a seed, and it works with `--max-examples` and any
one level, but not with `--level all`. Each question gets its own files, such as
`puzzle-12-ask-the-cats-sleep.svg`.

Use the words in the key's dictionary to write a subject, a verb in any tense, and an object if the
verb takes one, with at most one adjective and no noun twice. Capitals, extra spaces and a missing full
stop don't matter. Any other sentence is refused, and so is one that's already an example or a question
in either direction. Then nothing is saved, the exit code is 2, and a message says what's wrong or
where the sheet has the sentence.

Your question has to be as fair as the others. If the examples don't settle it, it's withheld, and a
message tells you so. That happens to a few sentences in a hundred, and far more often in a shorter
puzzle.

## How a puzzle is made

Each language takes its rules from a repertoire of 3,024 combinations:

| Rule | Choices |
|-|-|
| Word order | any of the six orders of subject, verb and object |
| Who does what to whom | an ending on the object, on the subject, or on the subject only if there's an object |
| Plural | an ending before or after that one |
| Tense | endings for past and future, and perhaps for the present |
| Adjectives | before or after the noun, repeating none of its endings, its plural, or all of them |
| Verb agreement | none, or with a plural subject, object or either, before or after the tense ending |

A grammar is a set of rules and a spelling for each stem and ending. The program solves its own
puzzle from the whole words and their English, trying all the rules and every way to split the words.
It adds contrasting examples until the grammars that fit agree on the tests, and then drops the
examples that turn out to be spare. NOTES.md has the finer rules.

## What's proved, and what's only tested

A proof covers every puzzle that the program makes, while testing tries only some of them. To check
both, run `stet prove --thorough` and `stet test --thorough --scripts`.

### What's proved

A question of your own counts as a test here.

- **Every test on the sheet is fair.** All the grammars in the repertoire that fit the examples give the
  key's answer, in both directions. The examples show each of its stems, and each ending on two stems.
- **A test is withheld only if it's unfair** or lacks a clue that its level promises, and the reason is
  true. At least one test is always left, and there are no more examples than your limit.
- **Every sentence follows the language's grammar,** even one that's withheld.
- **Nothing is repeated or spare.** Each test that isn't withheld is asked once, and none is an example.
  Without any one example, a test would have to be withheld, or another example would have nothing
  close to be compared with.
- **Levels are as described above,** with their clues, and the hints and stars are true. No two of a
  seed's four languages share a name or a stem, and a limit doesn't change the language.
- **Your own question is the sentence that you typed,** and adding it changes no example or other
  question. A sentence that a puzzle could use is refused only if the sheet already has it.

### Where the proofs stop

The proofs are about the puzzle that the program works out. They start after the command line is read,
and stop before the pages are drawn. They don't say that a run finishes, or that it never crashes.

"Fair" only counts the grammars in the repertoire, and leaves out readings that need a stem or an
ending that no example shows. A solver may still think of a rule that the repertoire lacks.

The proofs also trust the program's own definitions of the grammar rules and their wording, English
sentences, minimal pairs, close contrasts, the sentences that a puzzle could use, and what typing is
ignored.

### What's only tested

- **Those definitions are right.** For instance, all 3,024 sets of rules are compared with a separate
  model that translates from the key's wording alone.
- **The pages show the puzzle correctly,** with its sentences, labels, rules, dictionary, hints, stars
  and reasons, and with no word that has a piece from the rude list. How they look isn't tested, beyond
  their size and margins and the key's colors and spacing.
- **The command does what you ask.** That covers using your seed and options, adding your question to
  the same puzzle that you'd get without it, giving each puzzle its own files, and the messages.
- **A seed makes a puzzle at all,** with six tests unless you set a limit, a close contrast for each
  example, and words that keep to NOTES.md. Under a limit, the program uses the best of the drafts that
  it tries, so other examples might settle more tests.
- **A seed keeps its pages.** About sixty seeds' pages are checked byte for byte, and a page's heading
  is enough to make its puzzle again.

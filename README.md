# Decode an Invented Language

Makes translation puzzles for a linguistics club. From a seed it invents a tiny language, picks about
eight example sentences, and saves two A4 pages as SVG: a sheet with six test sentences, and a key
that explains the grammar and splits each word into labeled parts. Seed 12 begins:

    pudubo napum              The frog sleeps.
    pudubora fegi gonem       The frogs scare the tiger.
    redesra pudubora bidam    The tiny frogs sneeze.

## Running it

    stet build -o tmp/decode

    tmp/decode 12 -o out                    # saves out/puzzle-12.svg and out/puzzle-12-key.svg
    tmp/decode -o out                       # a new puzzle, whose seed is printed on its pages
    tmp/decode 12 -o out --max-examples 6   # a shorter one, whose key says what was withheld and why

Without `-o` it saves in the working folder. Open the files in a browser to print them. The exit code
is 1 if `--max-examples` leaves no fair test, 2 for a wrong command line, and 3 if a page can't be
saved.

## How a puzzle is made

The repertoire has 3,024 sets of rules:

| Rule | Choices |
|-|-|
| Word order | any of the six orders of subject, verb and object |
| Who does what to whom | an ending on the object, on the subject, or on the subject only if there's an object |
| Plural | an ending before or after that one |
| Tense | endings for past and future, and perhaps for the present |
| Adjectives | before or after the noun, repeating none of its endings, its plural, or all of them |
| Verb agreement | none, or with a plural subject, object or either, before or after the tense ending |

A grammar is a set of rules and a spelling for each stem and ending. The program solves its own
puzzle from the whole words and their English, trying all the rules and every way to split the words.
It adds contrasting examples until the grammars that fit agree on the tests, and then drops the
examples that turn out to be spare.

## What's proved, and what's only tested

Proved, for every puzzle that's made:
- Every grammar in the repertoire that fits the examples puts each test's English into the same
  words, which are that test's answer. The search overlooks no such grammar.
- Every stem and ending in a test appears in the examples.
- The tests follow the same grammar as the examples. That the examples follow it is checked on every
  run.

Only tested:
- No grammar that fits reads a test's words as a second English sentence. The program checks this for
  each test, but that check isn't proved.
- Each rule means what the table above says. The proofs take the rules as the code applies them.
- A seed makes a puzzle at all, with no test withheld unless you limit the examples.
- No example is spare or is also a test, each has a close contrast, and each ending is seen on two
  stems.
- The English is right, the pages show the puzzle's sentences, and a seed always gives the same pages.

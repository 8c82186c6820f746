# Notes

## Open questions
None.

## Rules that must always hold
1. No test has two defensible answers: every grammar in the repertoire that fits the examples
   translates it as the key does, in both directions, whichever is asked. A rival grammar may split
   the words anywhere, but may not read a test with a stem or an ending that no example shows.
2. Every word and ending that I need for an answer appears in the examples. Each ending is on two
   different stems, even if logic could settle it from one.
3. A graded test needs no guess. If one of its nouns has an adjective, each of that noun's endings is
   in some example on a noun with an adjective. At easy, each of its endings has a minimal pair.
4. A test is withheld just if it breaks rule 1, 2 or 3, and the key's reason is true.
5. Every sentence, on the sheet and in the key, follows the same grammar exactly.
6. No example is padding: without any one of them, some test would have to be withheld, or
   another example would have nothing close to be compared with.
7. No sentence is on a sheet twice: no test is an example, or is asked again in either direction.
8. The key's answer to my own question says just what I asked. It's a test like any other for all of
   these rules, and it leaves the examples and the other questions as they are.
9. Every sentence in the key, withheld or not, is split into labeled parts that join up into exactly
   its words. The labels, rules and dictionary are true of the language.
10. Every hint and star is true of the printed examples. An easy sheet names a minimal pair for each
    ending that a posed test uses. A graded key stars a rule just if some grammar that fits the
    examples would get a different line there, or none. An unshown ending could have any spelling.
11. A graded language keeps to its level in README.md, though its rivals come from the whole
    repertoire. An easy key doesn't mention adjectives.
12. A seed's three levels and its ungraded puzzle are four languages, and no two share a name or a
    stem's spelling.
13. No word or language name on either page contains a piece from the rude list.
14. The same seed and options make the same pages, byte for byte, even after the program changes. The
    exception is a piece that's added to the rude list. Then a seed keeps its ungraded sheets if that
    language can't spell the piece, and its graded sheets if none of its four languages can.
15. Two different puzzles never get the same file name or the same heading. Both pages are headed
    with the seed, any level, the number of examples if it's shortened, and any posed `--ask` question.

## Other rules
Languages:
- A seed is a whole number from 0 to 2^64 - 1.
- A language has four nouns, two verbs with an object, two without, and two adjectives, or none at
  easy. The six tests use all of them, and all of its endings.
- An ungraded language never has agreement on both adjectives and verbs, though a rival may.
- A seed's four languages may share English words and the spelling of an ending. Their pages have the
  same colors and border.
- Words use only the letters a to z. No stem contains another stem or an ending, or is one of the
  English words that puzzles use, such as "dog".
- The rude list is in src/rude_list.stet. A language is spelled afresh if its name, or one of its
  stems followed by up to two of its endings, has one of those pieces.

Examples and tests:
- No two meanings share an English sentence, so every noun shows its number and every verb its tense.
- A close contrast differs in at most two things: a word, a number, a tense, or who acts on whom.
  Changing to a verb with an object is one thing, and that includes the object's noun.
- A minimal pair is two examples whose meanings differ only by swapping subject and object (case), in
  one noun's number (plural), or as the present against the past or the future. In a swap, each noun
  keeps its number. A hint names the pair with the lowest first number, and then the lowest second.
- A test may be made of whole words from the examples, since it still asks for their order and roles.
  Examples that allow this are chosen last.
- Tests are dealt out from the shortest, in turn into English and out of it.
- Under `--max-examples`, the longest tests are given up first, one at a time. Of the drafts that this
  makes, the one within the limit that poses the most tests is used.

Pages:
- Pages are A4, with no option for other paper. One that has too much on it is shrunk to fit.
- The key draws a withheld test as it draws an answer, but with no letter or number, and with its
  reason under it. A rival's words that a reason quotes aren't split.
- A withheld test gets a reason from rule 3 only if it keeps rules 1 and 2. That reason names the
  first ending that breaks the rule, reading the test's invented words from left to right.
- The key never quotes a rival's rude word. It gives another rival's objection instead, or if they're
  all rude, just says that another grammar "says it in other words".
- A language without verb agreement has no line about it in the key, so there's none to star if a
  rival has agreement.

The command:
- The files' names are printed only once all are saved, so a closed output can't cut the saving short.
- `--level all` saves what three runs would, and its advice is the smallest limit that suits all three.
- Saving a puzzle again replaces its files. Their names have `-maxN` under any limit, and the words of
  an `--ask` sentence in small letters, however it's typed and even if it's withheld.
- The `--ask` sentence is checked before the limit on examples. A word that the language lacks is
  reported before any other mistake, in small letters. A noun's singular and plural are the same noun.
- An `--ask` sentence that's already a question is refused with the letter that it has on that sheet,
  at that level and limit.
- If the `--ask` sentence is withheld, the sheet is the one without `--ask`, and the message about
  withheld tests counts it. If it's one of the puzzle's withheld tests, it isn't refused, and it's
  listed and counted once.
- A message about withheld tests begins with its level, as in "decode: easy: withheld 2 of the tests".
  If a limit leaves several levels without a test, one message names them all.
- The message about a repeated option gives its long name, so a second `-o` is reported as `--out`.

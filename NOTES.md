# Notes

## Open questions
None.

## Rules that must always hold
1. No test has two defensible answers: every grammar in the repertoire that fits the examples
   translates it as the key does. Any other test is withheld. A test that keeps this rule, the
   next and rule 12 is never withheld, and the key's reason for withholding one is true.
2. Every word and ending that I need for an answer appears in the examples, each ending on two stems.
3. Every sentence, on the sheet and in the key, follows the same grammar exactly.
4. No example is padding: without any one of them, some test would have to be withheld, or
   another example would have nothing close to be compared with.
5. The sheet doesn't give an answer away: no test is one of the examples, or is asked both ways.
6. Every sentence in the key, withheld or not, is split into labeled parts that join up into exactly
   its words. The labels, rules and dictionary are true of the language.
7. The same seed and options give me the same puzzle again, and both pages print that seed, and the
   level if there is one. A shortened puzzle's pages say so, with its number of examples, and a
   question that `--ask` adds is quoted there, so no two puzzles are headed alike.
8. No word or language name on either page contains a piece from the rude list.
9. A seed whose language can't spell a piece that's added to that list keeps its sheet, byte for
   byte, with or without `--max-examples`. It keeps its graded sheets if none of its four languages can.
10. A graded language keeps to its level, though its rivals come from the whole repertoire.
    - easy: the subject precedes the object, and the object takes the case ending. There's no present
      ending, agreement or adjective, and the key doesn't mention adjectives.
    - medium: never ergative, with agreement on adjectives or on verbs, exactly one.
    - hard: both kinds of agreement, and never subject-verb-object.
11. A seed's three levels and its ungraded puzzle are four languages, and no two share a name or a
    stem's spelling.
12. A graded test needs no guess. If one of its nouns has an adjective, each of that noun's endings is
    in some example on a noun with an adjective. At easy, each of its endings has a minimal pair.
13. Every hint and star is true of the printed examples. An easy sheet names a minimal pair for each
    ending that a posed test uses. A graded key stars a rule just if some grammar that fits the
    examples would get a different line there, or none. An unshown ending could have any spelling.
14. Levels don't change a byte of either page of an ungraded puzzle.
15. The key's answer to my own question says just what I asked. It's a test like any other for the
    rules above, so it's withheld if it's unfair, and refused if its answer is on the sheet. It leaves
    the examples and the other questions as they are.
16. Without `--ask`, every page stays as it is, byte for byte.
17. Two different puzzles never get the same file name.
18. No sheet asks the same sentence twice, in either direction.

## Other rules
- A rival grammar doesn't know where the words split. It's a choice of rules *and* a spelling for each
  stem and ending, so every way of cutting up the examples' words counts as a rival.
- A rival may not read a test with a stem or an ending that no example shows.
- An ending that an answer needs has to be seen on two different stems, even if logic could settle it
  from one.
- A test may be made of whole words from the examples, since it still asks for their order and roles.
  Examples that allow this are chosen last.
- A language has four nouns, two verbs with an object, two without, and two adjectives, or none at
  easy. The six tests use all of them, and all of its endings.
- Only a hard language has agreement on both adjectives and verbs. A rival grammar may always have both.
- A seed's four languages may share English words and the spelling of an ending. Their pages have the
  same colors and border.
- A minimal pair is two examples whose meanings differ only by swapping subject and object (case), in
  one noun's number (plural), or as the present against the past or the future. In a swap, each noun
  keeps its number. A hint names the pair with the lowest first number, and then the lowest second.
- A withheld test gets a reason from rule 12 only if it keeps rules 1 and 2. That reason names the
  first ending that breaks the rule, reading the test's invented words from left to right.
- A language without verb agreement has no line about it in the key, so there's none to star if a
  rival has agreement.
- A close contrast differs in at most two things: a word, a number, a tense, or who acts on whom.
  Changing to a verb with an object is one thing, and that includes the object's noun.
- Tests are dealt out from the shortest, in turn into English and out of it. Each has to be settled
  in both directions, whichever is asked.
- Under `--max-examples`, the longest tests are given up first, one at a time. Of the drafts that this
  makes, the one within the limit that poses the most tests is used. The file names end in `-maxN`.
  The examples are chosen greedily, so a shorter puzzle may exist when the command finds none.
- A message about withheld tests begins with its level, as in "decode: easy: withheld 2 of the tests".
  If a limit leaves several levels without a test, one message names them all.
- The sentence for `--ask` is checked before the limit on examples. A word that the language lacks is
  reported before any other mistake, in small letters. A noun's singular and plural are the same noun.
- An unfair `--ask` sentence is withheld as any test is. The sheet is the one without `--ask`, and
  the key lists the sentence once, with its reason. It's counted in the message about withheld tests,
  and a second message says that it's one of them.
- With `--ask`, the file names end in "-ask" and the sentence's words, in small letters, each after a
  hyphen and with no full stop. That's so however it's typed, and even if it's withheld.
- An `--ask` sentence that's an example, or the answer to a question into English, is refused with
  exit code 2. So is one that the sheet already poses as a question into the language, with "question
  D already asks this". The letter is the one on that sheet, at that level and limit. A sentence that's
  one of the puzzle's withheld tests isn't refused, but stays withheld.
- Words use only the letters a to z. No stem contains another stem or an ending.
- The rude list is `rude_pieces` in src/language.stet. A language is spelled afresh if its name, or
  one of its stems followed by up to two of its endings, has one of those pieces.
- The key draws a withheld test as it draws an answer, but with no letter or number, and with its
  reason under it. A rival's words that a reason quotes aren't split.
- The key never quotes a rival's rude word. It gives another rival's objection instead, or if they're
  all rude, just says that another grammar "says it in other words".
- No stem is one of the English words that puzzles use, such as "dog".
- The message about a repeated option gives its long name, so a second `-o` is reported as `--out`.
- A seed is a whole number from 0 to 2^64 - 1. Saving a puzzle again replaces its files.
- Pages are A4, with no option for other paper. A key with many examples or withheld tests is shrunk
  to fit, and so is a sheet that has no room for the `--ask` question.

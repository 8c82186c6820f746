# Reviews

## 2027-01-08, at 45a48cc

No bug found.

### What was tried
- A separate solver read back the pages of seeds 0 to 299, ungraded and at each level, with and without
  a limit. It checked the tiles, the rules, which tests are posed or withheld, rivals' quoted words,
  stars and hints. It did the same for 7,200 `--ask` runs: a random sentence, the widest one, and one
  already in the puzzle. It also checked every sentence of two easy languages.
- Seeds 0 to 8,999, ungraded and at each level: no panic, run over two seconds, withheld test, example
  without a contrast, or row of the key that runs into its English.
- Without `--ask`, 964 pages are byte for byte those of e77eb17. All the given cases pass, with the
  ticket's letters and answers.
- Empty, ungrammatical and oddly spaced sentences, markup, control characters and invalid UTF-8. The
  largest seed, odd limits, a linked folder, a failed save, and two runs at once.
- Four crowded pages were looked at in a browser.

### Gaps for the owner to decide, worst first
1. **Different questions share the "-ask" file names,** as the ticket says. Should they?
   - `12 --max-examples 6 --ask "The cat scares the sailors."` saves a sheet with that question. The
     same command with "scared" replaces it with a sheet that has no extra question, and exits with 0.
     It says that the sentence is withheld, but not that the earlier sheet is gone.
   - A sheet can be left beside another question's key. Run `12 --ask "The cat sleeps"` and
     `12 --ask "The cats sleep"` at once, in one folder. In 12 of 200 tries, the sheet asked one and the
     key answered the other, and both runs exited with 0. It also happens if they're run in turn and
     the second key can't be saved, though that exits with 3. Each page does quote its own question.
2. **`--ask` may be of no use in a shortened puzzle.** This is the open question in NOTES.md.
   `54 --level easy --max-examples 6` poses none of its language's 336 sentences: 332 are withheld and
   4 are refused. `12 --level easy` poses 324 of its 336.
3. **An ungraded question of your own can need a guess,** as an ungraded test can, which matters in a
   tie-breaker. `1 --ask "The pirate greets the big king."` is answered "romalkom movil bipo teli".
   No example has an adjective on a noun with -kom, so "movilkom" is as sensible to someone who doesn't
   know the repertoire. A graded puzzle would withhold it.
4. **The rude list misses some words.** Seed 1040's word for "frog" is "moron". The sheet of
   `1976 --level hard` has "nude", that of 1059 has "pusi", and that of `1169 --level hard` has
   "darkiya". Should these join the list?
5. **"This seed needs --max-examples 5 or more" can overstate it,** since the examples are chosen
   greedily. `1 --max-examples 3` says so, but two examples settle its test "The kings sleep.":
   "The giants sleep." and "The kings swim."
6. **A stem and an ending can spell one of the puzzles' English words,** since NOTES.md rules that out
   only for stems. In `8684 --level medium`, "robot" means "cat". No other of the 36,000 sheets had one.
7. **Stray punctuation is reported as a missing word.** `12 --ask "The cat scares the sailors!"` is
   refused with `the language has no word for "sailors!"`, though it has one for "sailors".

## 2027-01-08, at c7e1b6a

No bug found. This review looked where the one above didn't, and that one's gaps still stand.

### What was tried
- 14,264 runs on random seeds of up to 20 digits, ungraded and at each level, mostly under a limit.
  7,831 made shortened puzzles. None had a panic, a lost test or an example without a close contrast,
  and no full puzzle withheld a test.
- 22,722 medium and hard runs with a limit of 0, which makes every draft. Over both sweeps, the slowest
  run took 2.4 seconds, and the largest used about 380 MB.
- Each limit in turn, for seeds 1 to 12, ungraded and at each level. A higher limit never cost a test,
  the suggested limit was the first that worked, and each page's heading made the same bytes again.
- Chromium measured the text of 3,384 pages, 384 of them with a long seed and an extra question. No
  text overlapped or left the margins. Four pages were printed to PDF, and each took one sheet of A4.
- The ungraded languages of seeds 0 to 399,999 are all different.
- Repeated options, oddly written seeds and odd folder names. Saving over a link, a hard link, a pipe, a
  folder and a cut-off page. A write that fails halfway, a full or closed output, and 60 runs that were
  sent a signal as they saved. No page was left half written, and no other file was harmed.

### Gaps for the owner to decide, worst first
1. **The rude list misses racial slurs,** which adds to gap 4 above. The sheet of seed 54084 has
   "kafir", and that of 69821 has "sambo". Should these join the list?
2. **A language can get a real one's name.** The sheet of seed 144977 says "Nobody speaks Herero. It
   was invented for this sheet", and that of 286681 says so of Ladino. Those were the only two in
   400,000 seeds, against about 25 real names. Should such names be ruled out?
3. **A second `--ask` or `--level` drops the first, with no message.**
   `12 --ask "The cat sleeps" --ask "The cats sleep"` adds only the second question, and
   `12 --level easy --level hard` saves only the hard puzzle. Both exit with 0. Should they be refused?
4. **`--ask` can repeat a question, with no message,** as NOTES.md allows.
   `12 --ask "The tigers will sleep."` prints that sentence as both D and G, so it can't break a tie.
5. **One level's key can give away an ending of another's,** as NOTES.md allows. With `2 --level all`,
   -ba is the future at both medium and hard. Four of seeds 0 to 99 have such an ending.
6. **A full puzzle can have more examples than its tests need.** Seed 1 has nine, but
   `1 --max-examples 8` poses the same six tests with eight. 127 of the 7,831 shortened puzzles kept
   all six tests. Is that "just enough"?
7. **Without a seed, the advice on a limit can't be followed.** `--max-examples 3` can fail with "this
   seed needs --max-examples 4 or more", but it doesn't name the seed, and the next run draws another.
8. **On US Letter, each page prints as two sheets** unless it's scaled. NOTES.md says that pages are A4.

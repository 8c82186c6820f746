// These tests run the real main on a simulated machine.
import server/scenarios {
  CommandResult, check_concurrent, count_files_containing, read_file, run_command, write_file,
}
import ./drawings
import ./rudeness { rude_words_on }
import ./solver

fn with_tool(scene: fn()) { scenarios.run(main, autostart: false, scene) }

// Returns what's now in the files that this run said it saved.
fn pages_of(result: CommandResult) -> List<Text> {
  result.stdout.lines().map(name => {
    read_file(name.trim_prefix("./")) else panic("{name} wasn't saved")
  })
}

// Returns the sheet and the key that a run with these arguments saves.
fn saved_pages(arguments: Str) -> List<Text> { pages_of(run_command(arguments)) }

fn printed_seed(svg: Str) -> Text {
  seeds = drawings.written_on(svg).filter_map(piece => copy piece.words.strip_prefix("Seed "))
  [seed] = seeds else panic("a page has one seed")
  seed
}

// Seeds, and the files that are saved.

test "a seed's pages are saved, and their names printed" with scenarios {
  with_tool(() => {
    expect run_command("7 -o club/week1")
      == CommandResult { stdout: "club/week1/puzzle-7.svg\nclub/week1/puzzle-7-key.svg\n" }
    expect read_file("club/week1/puzzle-7.svg") == sheet.draw(make_puzzle(7))
    expect read_file("club/week1/puzzle-7-key.svg") == key.draw(make_puzzle(7))
  })
}

test "without a seed, each run makes a new puzzle" with scenarios {
  with_tool(() => {
    first = run_command("")
    expect first.exit_code == 0 and first.stdout.starts_with("./puzzle-")
    expect run_command("").stdout != first.stdout
  })
}

test "the seed that's printed on each page makes the same pages again" with scenarios {
  with_tool(() => {
    given = each("", "0", "18446744073709551615")
    pages = saved_pages("{given} -o first")
    expect pages.size == 2
    seed = printed_seed(pages[0])
    expect printed_seed(pages[1]) == seed and (given == "" or given == seed)
    expect saved_pages("{seed} -o again") == pages
  })
}

test "a seed whose first spelling is rude saves polite pages" with scenarios {
  with_tool(() => {
    (arguments, name) = each(
      ("7 -o club", "club/puzzle-7"),
      ("184", "./puzzle-184"),
      ("1007", "./puzzle-1007"),
      ("1468", "./puzzle-1468"),
      ("1750", "./puzzle-1750"),
      ("54084", "./puzzle-54084"),
    )

    expect run_command(arguments) == CommandResult { stdout: "{name}.svg\n{name}-key.svg\n" }
    expect saved_pages(arguments).flat_map(svg => rude_words_on(svg)) == []
  })
}

// Every question that could be asked is tried, so that those which differ by a letter are compared.
test "no two puzzles share a file name" (first_seed: u64, second_seed: u64, limits: [Size; 2]) {
  set_time_limit(120s)
  var taken = Set<Text>()
  for seed in Set.of([first_seed, second_seed]) {
    for level in levels_for(none) + levels_for(:all) {
      sentences = language.invent(seed, level).language.vocabulary.natural_sentences()
      for max_examples in Set.of<Size?>([none, limits[0], limits[1]]) {
        for ask in [none] + sentences.map(each => some(each.english())) {
          name = Request { seed, level, max_examples, ask }.file_name()
          expect not taken.has(name) and not taken.has("{name}-key")
          taken.extend([name, "{name}-key"])
        }
      }
    }
  }
}

test "a folder that can't be made is reported" with scenarios {
  with_tool(() => {
    contents = each("", "not a folder\n")
    write_file("taken", contents)
    result = run_command("7 -o taken")
    expect result.exit_code == 3 and result.stdout == "" and result.stderr.contains("taken")
    expect read_file("taken") == contents and count_files_containing("<svg") == 0
  })
}

// Levels.

test "a level's pages are named and headed with it" with scenarios {
  with_tool(() => {
    (arguments, name, heading) = each(
      ("12 --level easy", "./puzzle-12-easy", "Seed 12, easy"),
      ("1 --level medium -o club", "club/puzzle-1-medium", "Seed 1, medium"),
      (
        "18446744073709551615 --level hard",
        "./puzzle-18446744073709551615-hard",
        "Seed 18446744073709551615, hard",
      ),
      ("579", "./puzzle-579", "Seed 579"),
    )

    expect run_command(arguments) == CommandResult { stdout: "{name}.svg\n{name}-key.svg\n" }
    expect saved_pages(arguments).all(svg => drawings.top_of(svg).has(heading))
  })
}

test "all three levels at once are the same as three runs" with scenarios {
  set_time_limit(120s)
  with_tool(() => {
    (arguments, start, end) = each(
      ("12", "./puzzle-12", ""),
      ("6 --max-examples 40 -o club", "club/puzzle-6", "-max40"),
      ("12 --max-examples 6", "./puzzle-12", "-max6"),
    )

    names = ["easy", "medium", "hard"].flat_map(level => [
      "{start}-{level}{end}.svg",
      "{start}-{level}{end}-key.svg",
    ])
    together = run_command("{arguments} --level all")
    expect together.exit_code == 0 and together.stdout == "{names.join("\n")}\n"

    pages = names.filter_map(name => read_file(name.trim_prefix("./")))
    expect pages == Level.all.flat_map(level => saved_pages("{arguments} --level {level.name}"))
  })
}

// Limits on the examples.

test "a shortened puzzle's files have its limit, and a message counts its withheld tests"
    with scenarios {
  with_tool(() => {
    (seed, limit, count) = each((1, 5, 5), (12, 6, 2))
    expect run_command("{seed} --max-examples {limit}") == CommandResult {
      stdout: "./puzzle-{seed}-max{limit}.svg\n./puzzle-{seed}-max{limit}-key.svg\n",
      stderr: "decode: withheld {count} of the tests; the key says why\n",
    }
  })
}

test "a message about withheld tests names its level" with scenarios {
  with_tool(() => {
    expect run_command("12 --level all --max-examples 6").stderr.lines() == [
      "decode: easy: withheld 5 of the tests; the key says why",
      "decode: medium: withheld 4 of the tests; the key says why",
      "decode: hard: withheld 4 of the tests; the key says why",
    ]
  })
}

test "the message just says “withheld”, since a withheld test may be a settled one" with scenarios {
  made = make_puzzle(6, 6)
  rivals = solver.fitting_grammars(made.examples)
  expect made.withheld().any(each => solver.first_dissent(rivals, each.test) is none)
  with_tool(() => {
    expect run_command("6 --max-examples 6").stderr
      == "decode: withheld {made.withheld().size} of the tests; the key says why\n"
  })
}

test "a shorter puzzle is made again by its seed and its number of examples" with scenarios {
  with_tool(() => {
    pages = saved_pages("0 --max-examples 6 -o first")
    count = drawings.under_heading(pages[0], "Examples").size / 3
    expect count < 6 and pages[1].contains("Withheld from the sheet")
    expect pages.all(svg => drawings.top_of(svg).has("Shortened to {count} examples"))
    expect saved_pages("{printed_seed(pages[0])} --max-examples {count} -o again") == pages
  })
}

test "a limit that leaves no test saves nothing, and the advice names the seed and a limit"
    with scenarios {
  with_tool(() => {
    (seed, limit, needed) = each((1, 2, 5), (12, 1, 3))
    expect run_command("{seed} --max-examples {limit}") == CommandResult {
      exit_code: 1,
      stderr: "decode: every test would be withheld; seed {seed} needs --max-examples {needed} or more\n",
    }

    expect read_file("puzzle-{seed}-max{limit}.svg") is none
  })
}

// Seed 12 needs three examples at easy and at hard, and four at medium.
test "nothing is saved if any level has no test, and the suggestion suits all three"
    with scenarios {
  set_time_limit(120s)
  with_tool(() => {
    (limit, refused) = each((1, "easy, medium, hard"), (3, "medium"))
    expect run_command("12 --level all --max-examples {limit}") == CommandResult {
      exit_code: 1,
      stderr: "decode: {refused}: every test would be withheld; seed 12 needs --max-examples 4 or more\n",
    }

    expect Level.all.all(level => read_file("puzzle-12-{level.name}-max{limit}.svg") is none)
  })
}

test "the advice on a limit is all that I need to make that puzzle" with scenarios {
  set_time_limit(120s)
  with_tool(() => {
    given = each("", "18446744073709551615")
    level = each("", "--level easy", "--level medium", "--level hard", "--level all")
    advice = run_command("{given} {level} --max-examples 0")
    numbers = advice.stderr.words().filter_map(word => word.to_u64())
    expect advice.exit_code == 1 and numbers.size == 2

    (seed, limit) = (numbers[0], numbers[1])
    expect given == "" or given == "{seed}"
    expect run_command("{seed} {level} --max-examples 0") == advice
    expect run_command("{seed} {level} --max-examples {limit}").exit_code == 0
  })
}

// A question of my own.

test "my own question is on both pages, whose names have its words" with scenarios {
  set_time_limit(120s)
  with_tool(() => {
    (arguments, name, letter, english, stderr) = each(
      (
        "12 --ask 'The sailors will scare the tiny cat.'",
        "./puzzle-12-ask-the-sailors-will-scare-the-tiny-cat",
        "G",
        "The sailors will scare the tiny cat.",
        "",
      ),
      (
        "12 --level easy --ask ' the GHOSTS  will find the tiger' -o club",
        "club/puzzle-12-easy-ask-the-ghosts-will-find-the-tiger",
        "G",
        "The ghosts will find the tiger.",
        "",
      ),
      (
        "12 --level hard --ask 'The children will tickle the clever frog.'",
        "./puzzle-12-hard-ask-the-children-will-tickle-the-clever-frog",
        "G",
        "The children will tickle the clever frog.",
        "",
      ),
      (
        "12 --max-examples 6 --ask 'The cat scares the sailors.'",
        "./puzzle-12-max6-ask-the-cat-scares-the-sailors",
        "E",
        "The cat scares the sailors.",
        "decode: withheld 2 of the tests; the key says why\n",
      ),
    )

    expect run_command(arguments)
      == CommandResult { stdout: "{name}.svg\n{name}-key.svg\n", stderr }
    pages = saved_pages(arguments)
    expect drawings.after_marker(pages[0], letter)[0] == english
    expect pages.all(svg => drawings.top_of(svg).has("Extra question: {english}"))
  })
}

test "however a question is typed, asking it again replaces its own pages" with scenarios {
  with_tool(() => {
    typed = each("The cats sleep.", "  the CATS   sleep", "THE\tcats\u{a0}sleep . ")
    name = "puzzle-12-ask-the-cats-sleep"
    pages = saved_pages("12 --ask 'The cats sleep'")
    for end in [".svg", "-key.svg"] { write_file("{name}{end}", "<svg/>") }

    again = run_command("12 --ask '{typed}'")
    expect again == CommandResult { stdout: "./{name}.svg\n./{name}-key.svg\n" }
    expect pages_of(again) == pages and count_files_containing("<svg") == 2
  })
}

test "two questions can be asked at once, in one folder" with scenarios {
  set_time_limit(120s)
  with_tool(() => check_concurrent("12 --ask 'The cat sleeps'", "12 --ask 'The cats sleep'"))
}

test "I'm told if my own question is withheld, and the key says why" with scenarios {
  with_tool(() => {
    arguments = "12 --max-examples 6 --ask 'The cat scared the sailors.'"
    result = run_command(arguments)
    name = "./puzzle-12-max6-ask-the-cat-scared-the-sailors"
    expect result.stdout == "{name}.svg\n{name}-key.svg\n"
    expect result.exit_code == 0
      and result.stderr.lines() == [
        "decode: withheld 3 of the tests; the key says why",
        "decode: the --ask sentence is withheld, so it isn't on the sheet",
      ]

    withheld = drawings.under_heading(saved_pages(arguments)[1], "Withheld from the sheet")
    expect withheld.last_items(2).map(piece => piece.words)
      == ["The cat scared the sailors.", "The examples don’t show -po on two different stems."]
  })
}

test "I'm told if my own question is withheld from a full puzzle, and at which level"
    with scenarios {
  with_tool(() => {
    name = "./puzzle-2-medium-ask-the-poet-carried-the-happy-sailors"
    result = run_command("2 --level medium --ask 'The poet carried the happy sailors.'")
    expect result.exit_code == 0 and result.stdout == "{name}.svg\n{name}-key.svg\n"
    expect result.stderr.lines() == [
      "decode: medium: withheld 1 of the tests; the key says why",
      "decode: medium: the --ask sentence is withheld, so it isn't on the sheet",
    ]
  })
}

test "asking for a test that's already withheld counts it and lists it once" with scenarios {
  with_tool(() => {
    name = "./puzzle-12-max6-ask-the-tiny-tigers-scared-the-cat"
    result = run_command("12 --max-examples 6 --ask 'The tiny tigers scared the cat.'")
    expect result.exit_code == 0 and result.stdout == "{name}.svg\n{name}-key.svg\n"
    expect result.stderr.lines() == [
      "decode: withheld 2 of the tests; the key says why",
      "decode: the --ask sentence is withheld, so it isn't on the sheet",
    ]

    pages = pages_of(result)
    expect pages[1].count("The tiny tigers scared the cat.") == 1
    expect pages == saved_pages("12 --max-examples 6")
  })
}

test "a withheld question of mine leaves my earlier sheet alone" with scenarios {
  with_tool(() => {
    first = run_command("12 --max-examples 6 --ask 'The cat scares the sailors.'")
    expect run_command("12 --max-examples 6 --ask 'The cat scared the sailors.'").exit_code == 0
    expect pages_of(first).count(svg => svg.contains("The cat scares the sailors.")) == 2
  })
}

// Wrong command lines.

test "a seed or a limit that isn't a whole number in its range is refused" with scenarios {
  with_tool(() => {
    expect run_command(each("-1", "seven", "18446744073709551616", "1 --max-examples -1")).exit_code
      == 2
  })
}

test "a level that isn't easy, medium, hard or all is refused" with scenarios {
  with_tool(() => {
    result = run_command("12 --level {each("expert", "Easy", "e", "easy,hard", "")}")
    expect result.exit_code == 2 and result.stdout == "" and result.stderr.contains("level")
  })
}

test "an option that's given twice is named, and nothing is saved" with scenarios {
  with_tool(() => {
    (twice, option) = each(
      ("--ask 'The cat sleeps' --ask 'The cats sleep'", "--ask"),
      ("--ask 'The cat sleeps' --level easy --ask='The cat sleeps'", "--ask"),
      ("--level easy --level hard", "--level"),
      ("--level=all --level all", "--level"),
      ("--max-examples 6 --max-examples 40", "--max-examples"),
      ("--max-examples 6 --max-examples=6", "--max-examples"),
      ("--out club --out class", "--out"),
      ("-o club --out club", "--out"),
      ("-o club --out=club", "--out"),
      ("--out club -oclass", "--out"),
      ("-o club -o club", "--out"),
    )

    expect run_command("12 {twice}")
      == CommandResult { exit_code: 2, stderr: "decode: {option} was given twice (see --help)\n" }
    expect count_files_containing("<svg") == 0
  })
}

test "--ask needs a seed, one level and a sentence, whatever the limit" with scenarios {
  with_tool(() => {
    result = run_command(
      each(
        "--ask 'The cat scares the sailors.'",
        "12 --level all --ask 'The ghosts will find the tiger.'",
        "12 --level easy --ask 'The tiny ghost jumps.'",
        "12 --ask ''",
        "12 --ask",
        "12 --max-examples 0 --ask 'The dog sleeps.'",
      )
    )

    expect result.exit_code == 2 and result.stdout == "" and result.stderr.contains("--ask")
  })
}

test "a sentence that can't be asked saves nothing, and the message says why" with scenarios {
  with_tool(() => {
    (typed, why) = each(
      ("The cat tickles the dog.", `the language has no word for "dog"`),
      (
        "The sailors scares the cat.",
        `the sentence must be a subject, a verb that agrees with it and any object, with "the" before each noun or its adjective`,
      ),
      ("The tiny cat scares the clever frog.", "the sentence has more than one adjective"),
      ("The cat scares the cats.", "the sentence has the same noun twice"),
      ("The cat scares.", `"scare" needs an object`),
      ("The cat sleeps the frog.", `"sleep" takes no object`),
      ("The frog sleeps.", "example 1 would give the answer away"),
      ("The cats sneeze.", "question A would give the answer away"),
      ("the cats sneeze", "question A would give the answer away"),
    )

    expect run_command("12 --ask '{typed}'")
      == CommandResult { exit_code: 2, stderr: "decode: --ask: {why}\n" }
    expect count_files_containing("<svg") == 0
  })
}

test "a mistake in my sentence is reported before a limit that's too low" with scenarios {
  with_tool(() => {
    expect run_command("12 --max-examples 0 --ask 'The cat scares.'")
      == CommandResult { exit_code: 2, stderr: "decode: --ask: \"scare\" needs an object\n" }
    expect count_files_containing("<svg") == 0
  })
}

test "a question that's already on the sheet is named by its letter there" with scenarios {
  with_tool(() => {
    (arguments, letter) = each(
      ("12 --ask 'The tigers will sleep.'", "D"),
      ("12 --max-examples 6 --ask 'the tigers will sleep'", "C"),
    )

    expect run_command(arguments) == CommandResult {
      exit_code: 2,
      stderr: "decode: --ask: question {letter} already asks this\n",
    }

    expect count_files_containing("<svg") == 0
  })
}

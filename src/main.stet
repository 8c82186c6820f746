// Reads the command line, makes the puzzles and saves their pages.
import cli
import io
import system
import ./asking
import ./drafting { make_puzzle }
import ./key
import ./language
import ./levels { Level }
import ./puzzle { Puzzle }
import ./reading
import ./sheet

// Seeds that are chosen at random stay short enough to copy from a printed sheet.
const random_seed_limit = 1_000_000_000_000

type LevelChoice = easy | medium | hard | all

// Invents a language, and saves a translation puzzle and its key as SVG.
data Options {
  seed: u64?,           // which puzzle to make (a new one if left out)
  out: cli.File?,       // the folder to save in (this one if left out)
  max_examples: Size?,  // give at most N examples, and withhold the tests that would need more
  level: LevelChoice?,  // how hard to make it, or all three levels (ungraded if left out)
  ask: Text?,           // add this English sentence as the last question (needs a seed)
}
  where ask is none or seed is not none, "--ask needs a seed, to know the language's words",
    ask is none or level != :all, "--ask needs one language, so not --level all"

Options is cli.Cli {
  seed as "SEED",
  out as "-o --out FOLDER",
  max_examples as "--max-examples N",
  level as "--level",
  ask as "--ask SENTENCE"
}

table levels_for(choice: LevelChoice?) -> List<Level?> {
  none          => [none]
  some(:easy)   => [:easy]
  some(:medium) => [:medium]
  some(:hard)   => [:hard]
  some(:all)    => [:easy, :medium, :hard]
}

// The limit leaves these levels without a test, and `fewest_examples` would do for all of them.
data LimitTooLow { seed: u64, refused: List<Level?>, fewest_examples: Size }

// A mistake in the sentence is found first, since a higher limit wouldn't mend it.
fn make_one(seed: u64, max_examples: Size?, level: Level?, ask: Text?) -> Puzzle {
  claim if succeeds { result.level == level }

  // There's a question of the user's own just if one was typed, and it's that sentence.
  claim if succeeds { (result.own_question is none) == (ask is none) }
  claim if succeeds and result.own_question is some(own) {
    ask is some(text) and reading.words_of(own.sentence().english()) == reading.words_of(text)
  }

  typed = ask else return make_puzzle(seed, max_examples, level)
  asked = reading.read_sentence(language.invent(seed, level).0.vocabulary, typed)
  asking.ask(make_puzzle(seed, max_examples, level), asked)
}

fn make_each(seed: u64, max_examples: Size?, wanted: [Level?], ask: Text?) -> List<Puzzle> {
  claim if succeeds { result.map(made => made.level) == wanted }

  var puzzles = List<Puzzle>(), refused = List<Level?>(), fewest_examples: Size = 0
  for level in wanted {
    made = make_one(seed, max_examples, level, ask) catch drafting.NoFairTest(failure) {
      refused.push(level)
      fewest_examples = max(fewest_examples, failure.fewest_examples)
      continue
    }

    puzzles.push(made)
  }

  if not refused.is_empty() { fail LimitTooLow { seed, refused, fewest_examples } }
  puzzles
}

// Different puzzles get different names, so a sheet is never left beside another one's key.
fn file_name(made: Puzzle, options: Options) -> Text {
  var name = "puzzle-{made.seed}"
  if made.level is some(level) { name.add("-{level.name}") }
  if options.max_examples is some(limit) { name.add("-max{limit}") }
  if options.ask is some(typed) { name.add("-ask-{reading.words_of(typed).join("-")}") }
  name
}

// Begins a message about the puzzles at these levels.
fn prefix(about: [Level?]) -> LogLine {
  names = about.filter_map(level => level?.name).join(", ")
  if names.is_empty() { "decode:" } else { "decode: {system.unquoted_line(names)}:" }
}

fn run(options: Options) {
  // A print to a closed pipe ends the program, so all the saving comes first.
  claim before io.save(_, _) { Console.print never called }

  seed = options.seed else u64(Random.below(random_seed_limit))
  puzzles = make_each(seed, options.max_examples, levels_for(options.level), options.ask)

  folder: Path = options.out?.path() else "."
  io.make_folders(folder)
  var saved = List<Path>()
  for made in puzzles {
    name = file_name(made, options)
    sheet_path: Path = "{folder}/{name}.svg"
    key_path: Path = "{folder}/{name}-key.svg"
    io.save(sheet_path, sheet.draw(made))
    io.save(key_path, key.draw(made))
    saved.append([sheet_path, key_path])
  }

  for path in saved { Console.print("{path}") }
  for made in puzzles {
    count = made.withheld().size
    if count == 0 { continue }
    Log.line("{prefix([made.level])} withheld {count} of the tests; the key says why")
    if made.own_question is some(:withheld(_)) {
      Log.line("{prefix([made.level])} the --ask sentence is withheld, so it isn't on the sheet")
    }
  }
}

fn main() -> u8 {
  options = cli.read<Options>("decode", reject_repeats: true) catch e { return cli.report(e) }
  run(options) catch e {
    return match e {
      LimitTooLow(failure) => io.report(
        1,
        "{prefix(failure.refused)} every test would be withheld; seed {failure.seed} needs --max-examples {failure.fewest_examples} or more",
      )
      reading.Mistake(mistake) => io.report(2, "decode: --ask: {mistake}")
      asking.AlreadyShown(shown) => io.report(2, "decode: --ask: {shown}")
      io.Error(reason) => io.report(3, "decode: {reason}")
    }
  }

  0
}

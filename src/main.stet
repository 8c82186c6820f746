// Reads the command line, makes the puzzles and saves their pages.
import cli
import io
import system
import ./asking
import ./drafting { make_puzzle }
import ./key
import ./language
import ./levels { Level }
import ./puzzle { Puzzle }
import ./reading
import ./sentence { Sentence }
import ./sheet

// Seeds that are chosen at random stay short enough to copy from a printed sheet.
const random_seed_limit = 1_000_000_000_000

type LevelChoice = easy | medium | hard | all

// Invents a language, and saves a translation puzzle and its key as SVG.
data Options {
  seed: u64?,           // which puzzle to make (a new one if left out)
  out: cli.File?,       // the folder to save in (this one if left out)
  max_examples: Size?,  // give at most N examples, and withhold the tests that would need more
  level: LevelChoice?,  // how hard to make it, or all three levels (ungraded if left out)
  ask: Text?,           // add this English sentence as the last question (needs a seed)
}
  where ask is none or seed is not none, "--ask needs a seed, to know the language's words",
    ask is none or level != :all, "--ask needs one language, so not --level all"

Options is cli.Cli {
  seed as "SEED",
  out as "-o --out FOLDER",
  max_examples as "--max-examples N",
  level as "--level",
  ask as "--ask SENTENCE"
}

table levels_for(choice: LevelChoice?) -> List<Level?> {
  none          => [none]
  some(:easy)   => [:easy]
  some(:medium) => [:medium]
  some(:hard)   => [:hard]
  some(:all)    => [:easy, :medium, :hard]
}

// All that the command line says about one puzzle.
data Request { seed: u64, level: Level?, max_examples: Size?, ask: Text? }

// Different puzzles get different names, so a sheet is never left beside another one's key. A name
// has all that was requested, even a limit that turns out to change nothing.
fn Request.file_name(self) -> Text {
  var name = "puzzle-{@seed}"
  if @level is some(level) { name.add("-{level.name}") }
  if @max_examples is some(limit) { name.add("-max{limit}") }
  if @ask is some(typed) { name.add("-ask-{reading.words_of(typed).join("-")}") }
  name
}

fn Request.own_sentence(self) -> Sentence? {
  typed = try @ask
  reading.read_sentence(language.invent(@seed, @level).language.vocabulary, typed)
}

fn make_one(request: Request) -> Puzzle {
  claim if succeeds { result.level == request.level }

  // There's a question of the user's own just if one was typed, and it's that sentence.
  claim if succeeds { (result.own_question is none) == (request.ask is none) }
  claim if succeeds and result.own_question is some(own) {
    request.ask is some(typed)
      and reading.words_of(own.sentence().english()) == reading.words_of(typed)
  }

  // A mistake in the sentence is found first, since a higher limit wouldn't mend it.
  asked = request.own_sentence()
  made = make_puzzle(request.seed, request.max_examples, request.level)
  if asked is some(sentence) { asking.ask(made, sentence) } else { made }
}

// The limit leaves these levels without a test, and `fewest_examples` would do for all of them.
data LimitTooLow { seed: u64, refused: List<Level?>, fewest_examples: Size }

// Returns a puzzle for each request, in order. The requests all have the same seed.
fn make_each(requests: [Request]) -> List<Puzzle> {
  claim if succeeds {
    result.map(made => made.level) == requests.map(request => request.level)
  }

  var puzzles = List<Puzzle>(), refused = List<Level?>(), fewest_examples: Size = 0
  for request in requests {
    made = make_one(request) catch drafting.NoFairTest(failure) {
      refused.push(request.level)
      fewest_examples = max(fewest_examples, failure.fewest_examples)
      continue
    }

    puzzles.push(made)
  }

  if not refused.is_empty() {
    fail LimitTooLow { seed: requests[0].seed, refused, fewest_examples }
  }

  puzzles
}

// Begins a message about the puzzles at these levels.
fn prefix(about: [Level?]) -> LogLine {
  names = about.filter_map(level => level?.name).join(", ")
  if names.is_empty() { "decode:" } else { "decode: {system.unquoted_line(names)}:" }
}

fn run(options: Options) {
  // A print to a closed pipe ends the program, so all the saving comes first.
  claim before io.save(_, _) { Console.print never called }

  seed = options.seed else u64(Random.below(random_seed_limit))
  requests = levels_for(options.level).map(level => {
    Request { seed, level, max_examples: options.max_examples, ask: options.ask }
  })

  puzzles = make_each(requests)

  folder: Path = options.out?.path() else "."
  io.make_folders(folder)
  var saved = List<Path>()
  for at, made in puzzles {
    name = requests[at].file_name()
    sheet_path: Path = "{folder}/{name}.svg"
    key_path: Path = "{folder}/{name}-key.svg"
    io.save(sheet_path, sheet.draw(made))
    io.save(key_path, key.draw(made))
    saved.append([sheet_path, key_path])
  }

  for path in saved { Console.print("{path}") }
  for made in puzzles {
    count = made.withheld().size
    if count == 0 { continue }
    Log.line("{prefix([made.level])} withheld {count} of the tests; the key says why")
    if made.own_question is some(:withheld(_)) {
      Log.line("{prefix([made.level])} the --ask sentence is withheld, so it isn't on the sheet")
    }
  }
}

fn main() -> u8 {
  options = cli.read<Options>("decode", reject_repeats: true) catch e { return cli.report(e) }
  run(options) catch e {
    return match e {
      LimitTooLow(failure) => io.report(
        1,
        "{prefix(failure.refused)} every test would be withheld; seed {failure.seed} needs --max-examples {failure.fewest_examples} or more",
      )
      reading.Mistake(mistake) => io.report(2, "decode: --ask: {mistake}")
      asking.AlreadyShown(shown) => io.report(2, "decode: --ask: {shown}")
      io.Error(reason) => io.report(3, "decode: {reason}")
    }
  }

  0
}

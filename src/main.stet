// Reads the command line, makes a puzzle and saves its pages.
import cli
import io
import ./key
import ./puzzle
import ./sheet

// Seeds that are chosen at random stay short enough to copy from a printed sheet.
const random_seed_limit = 1_000_000_000_000

// Invents a language, and saves a translation puzzle and its key as SVG.
data Options {
  seed: u64?,           // which puzzle to make (a new one if left out)
  out: cli.File?,       // the folder to save in (this one if left out)
  max_examples: Size?,  // give at most N examples, and withhold the tests that would need more
}

Options is cli.Cli {
  seed as "SEED", out as "-o --out FOLDER", max_examples as "--max-examples N"
}

fn run(options: Options) {
  // A print to a closed pipe ends the program, so all the saving comes first.
  claim before io.save(_, _) { Console.print never called }

  seed = options.seed else u64(Random.below(random_seed_limit))
  made = puzzle.make(seed, options.max_examples)

  // Different puzzles get different names, so a sheet is never left beside another one's key.
  name = if options.max_examples is some(limit) {
    "puzzle-{seed}-max{limit}"
  } else {
    "puzzle-{seed}"
  }

  folder: Path = options.out?.path() else "."
  sheet_path: Path = "{folder}/{name}.svg"
  key_path: Path = "{folder}/{name}-key.svg"
  io.make_folders(folder)
  io.save(sheet_path, sheet.draw(made))
  io.save(key_path, key.draw(made))

  Console.print("{sheet_path}")
  Console.print("{key_path}")
  if not made.withheld.is_empty() {
    Log.line("decode: withheld {made.withheld.size} of the tests; the key says why")
  }
}

fn main() -> u8 {
  options = cli.read<Options>("decode") catch e { return cli.report(e) }
  run(options) catch e {
    return match e {
      puzzle.NoFairTest(failure) => io.report(
        1,
        "decode: every test would be withheld; this seed needs --max-examples {failure.fewest_examples} or more",
      )
      io.Error(reason) => io.report(3, "decode: {reason}")
    }
  }

  0
}

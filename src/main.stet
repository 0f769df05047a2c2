import cli
import io
import ./maker { SheetCount }
import ./question

// Makes a puzzle about overlapping sheets and a cat's inky trail, as an A4 page in SVG.
data Options {
  seed: u64?,              // which puzzle to make (a random one if left out)
  sheets: SheetCount = 7,  // how many sheets fall
  out: cli.File?,          // save the puzzle here instead of printing it
}

Options is cli.Cli { sheets as "-n --sheets", out as "-o --out" }

fn main() -> u8 {
  options = cli.read<Options>("papers") catch e { return cli.report(e) }

  // A random seed is kept short, since it's read back from the foot of the page.
  seed = options.seed else u64(Random.below(1_000_000))
  puzzle = maker.make(seed, options.sheets)
    else return io.report(1, "papers: found no fair pile for seed {seed}, so try another")

  io.save_or_print(options.out?.path(), add => add(question.page(puzzle, seed))) catch e {
    return io.report(1, "papers: {e}")
  }

  0
}

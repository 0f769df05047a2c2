import cli
import io
import ./goal { SheetCount }
import ./key
import ./maker
import ./placement
import ./question
import ./rating { Level, has_level, level_of }
import ./ready { ReadyToPrint }
import ./report
import ./saving { Page }
import ./sticker { PageNumber }

// Makes a puzzle about overlapping sheets and a cat's inky trail, as an A4 page in SVG.
// Easy has 3 to 8 sheets (5 by default), medium 3 to 12 (7), and hard 6 to 9 (7).
// A sticker goes in a bottom corner of the desk, unless it would spoil the puzzle there.
data Options {
  seed: u64?,                // which puzzle to make (a random one if left out)
  sheets: Int?,              // how many sheets fall (with no level, 3 to 12, and 7 by default)
  level: Level?,             // how hard to make it
  out: cli.File?,            // save the puzzle here instead of printing it
  key: cli.File?,            // save the answer key here
  rate: Bool,                // print the answer and how hard each step is, instead of the puzzle
  answer_page: PageNumber?,  // add a sticker that says "Answer on page N"
}

Options is cli.Cli {
  sheets as "-n --sheets", out as "-o --out", level as "--level"
}

fn sheet_count(options: Options) -> SheetCount {
  level = options.level else {
    return SheetCount.of(options.sheets else 7)
      else fail cli.invalid("papers", "--sheets must be 3 to 12")
  }

  count = options.sheets else level.default_sheets
  if level.min_sheets <= count <= level.max_sheets { return count }
  fail cli.invalid(
    "papers",
    "--sheets must be {level.min_sheets} to {level.max_sheets} for --level {level.name}",
  )
}

type NoRoomForSticker {}

NoRoomForSticker is Shown {
  fn text(self) -> LogLine {
    "nothing was written, since the sticker has no fair place, so try another seed"
  }
}

// Only this page knows of the sticker, so it can't change the key or the report.
fn puzzle_page(ready: ReadyToPrint, options: Options) -> Text {
  number = options.answer_page else return question.page(ready)
  covered = placement.add_sticker(ready.puzzle, ready.level, number) else fail NoRoomForSticker {}
  question.page(ReadyToPrint(covered, ready.seed, ready.level))
}

fn write_pages(ready: ReadyToPrint, options: Options) {
  var pages = List<Page>()
  if options.out is not none or not options.rate {
    pages.push(Page { name: "puzzle", path: options.out?.path(), svg: puzzle_page(ready, options) })
  }

  if options.key is some(file) {
    pages.push(Page { name: "key", path: file.path(), svg: key.page(ready) })
  }

  saving.write(pages)
}

fn write_all(ready: ReadyToPrint, options: Options) {
  if options.rate {
    saving.keep_clear_of_report([options.out, options.key].filter_map(file => file?.path()))
  }

  write_pages(ready, options)
  if options.rate { io.with_stdout(add => add(report.text(ready))) }
}

// Returns the seed and its puzzle. A seed that's picked here never gives the wrong level.
fn choose(options: Options, count: SheetCount) -> (u64, ReadyToPrint?) {
  claim if result.1 is some(ready) { ready.level == options.level }
  claim if result.1 is some(ready) {
    options.seed is not none or has_level(ready.puzzle, ready.level)
  }

  if options.seed is some(seed) { return (seed, maker.make(seed, count, options.level)) }
  loop {
    // A random seed is kept short, since it's read back from the foot of the page.
    seed = u64(Random.below(1_000_000))
    ready = maker.make(seed, count, options.level) else return (seed, none)
    if options.level is none or options.level == level_of(ready.puzzle) { return (seed, ready) }
  }
}

fn warn_of_level(ready: ReadyToPrint, asked: Level) {
  really = level_of(ready.puzzle)
  Log.line("papers: puzzle {ready.seed} is really {really}, so try another seed for a {asked} one")
}

fn main() -> u8 {
  // Nothing is written at the wrong level without a warning.
  claim before write_all(ready, asked) {
    ready.level == asked.level and (has_level(ready.puzzle, asked.level) or warn_of_level called)
  }

  options = cli.read<Options>("papers") catch e { return cli.report(e) }
  count = sheet_count(options) catch e { return cli.report(e) }

  (seed, made) = choose(options, count)
  ready =
    made else return io.report(1, "papers: found no fair pile for seed {seed}, so try another")
  if options.level is some(asked) and asked != level_of(ready.puzzle) {
    warn_of_level(ready, asked)
  }

  write_all(ready, options) catch e {
    is_cut_off = e is saving.Unsaved(unsaved) and unsaved.is_output_closed
    return io.report(if is_cut_off { 141 } else { 1 }, "papers: {e}")
  }

  0
}

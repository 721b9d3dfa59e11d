// The command line. Only this module and saving.stet reach outside the program.
import cli
import io
import ./class_set { Count, Difficulty }
import ./coloring { Style }
import ./key
import ./maker
import ./marking_list
import ./page { Format }
import ./papers { Paper }
import ./saving { KeyOverSheet, ReaderGone }
import ./sheet

// Makes a puzzle of shuffled party photos to put back in order, as an SVG page.
data Options {
  level: Difficulty = :medium,  // how hard the puzzle is
  seed: u64?,                   // which puzzle to make or start from (default: one at random)
  out: cli.File?,               // save the sheet here instead of printing it
  key: cli.File?,               // save the answer key here
  paper: Paper?,                // the size of the pages (default: a4)
  outline: Bool,                // draw black lines on white, with no color or gray
  count: Count?,                // make a set of this many puzzles, as HTML
  list: Bool,                   // print just the set's answers, as text
}
  where level != :mixed or count is not none, "--level mixed is only for sets, so it needs --count",
    not list or count is not none, "--list is only for sets, so it needs --count",
    not list or (out is none and key is none and paper is none),
    "--list draws nothing, so it can't go with --out, --key or --paper",
    not (list and outline), "--list draws nothing, so it can't go with --outline",
    count is none or not is_svg_name(out),
    "a set is saved as HTML, so give --out a name ending in .html, not .svg",
    count is none or not is_svg_name(key),
    "a set is saved as HTML, so give --key a name ending in .html, not .svg"

Options is cli.Cli {
  level as "-l --level",
  seed as "-s --seed",
  out as "-o --out",
  key as "-k --key",
  paper as "--paper"
}

// A browser goes by the name, so it would show a set in such a file as a broken picture.
fn is_svg_name(file: cli.File?) -> Bool {
  file is some(named) and named.text().lower_ascii().ends_with(".svg")
}

// A random seed is kept short, since people copy it from the foot of the sheet.
fn choose_seed(options: Options) -> u64 { options.seed else u64(Random.below(1_000_000)) }

fn run_single(options: Options, format: Format) {
  // Both pages are of the one puzzle that was asked for, and are given the seed that made it.
  claim maker.make.calls.size <= 1
  claim before maker.make(level, seed) {
    level.name == options.level.name and (options.seed is none or options.seed == seed)
  }

  claim before sheet.draw(drawn, shown, _) { maker.make(seed: shown) returned drawn }
  claim before key.draw(drawn, shown, _) { maker.make(seed: shown) returned drawn }

  claim before sheet.draw(_, _, used) { used == format }
  claim before key.draw(_, _, used) { used == format }

  level = options.level.level else panic("only a set can be mixed")
  seed = choose_seed(options)
  made = maker.make(level, seed)
  saving.save(
    options.out?.path(),
    options.key?.path(),
    () => sheet.draw(made, seed, format),
    () => key.draw(made, seed, format),
  )
}

fn run_set(options: Options, count: Count, format: Format) {
  // The sheets, the keys and the list are all of the one set that was asked for.
  claim class_set.make.calls.size <= 1
  claim before class_set.make(difficulty, size, seed) {
    difficulty == options.level and size == count and (options.seed is none or options.seed == seed)
  }

  claim before sheet.draw_set(drawn, _) { class_set.make returned drawn }
  claim before key.draw_set(drawn, _) { class_set.make returned drawn }
  claim before marking_list.as_text(listed) { class_set.make returned listed }

  claim before sheet.draw_set(_, used) { used == format }
  claim before key.draw_set(_, used) { used == format }

  entries = class_set.make(options.level, count, choose_seed(options))
  if options.list {
    io.write_stdout(marking_list.as_text(entries))
    return
  }

  saving.save(
    options.out?.path(),
    options.key?.path(),
    () => sheet.draw_set(entries, format),
    () => key.draw_set(entries, format),
  )
}

fn run(options: Options) {
  // Without --count, no seed is passed over, since only one is tried.
  claim if options.count is none { maker.make.calls.size <= 1 }
  claim before run_single(given, _) { options.count is none and identical(given, options) }
  claim before run_set(given, count, _) { options.count == count and identical(given, options) }

  // The pages are in outlines just when that was asked for.
  claim before run_single(_, used) { (used.style == :outline) == options.outline }
  claim before run_set(_, _, used) { (used.style == :outline) == options.outline }

  style: Style = if options.outline { :outline } else { :color }
  format = Format { paper: options.paper else :a4, style }
  if options.count is some(count) {
    run_set(options, count, format)
  } else {
    run_single(options, format)
  }
}

fn main() -> u8 {
  options = cli.read<Options>("snapshots") catch e { return cli.report(e) }
  run(options) catch e {
    return match e {
      KeyOverSheet(_) =>
        io.report(2, "snapshots: the key wasn't saved, since --key names the sheet's file")
      ReaderGone(_) => 141  // This is how any closed pipe ends the program.
      io.Error(failure) => io.report(1, "snapshots: {failure}")
    }
  }

  0
}

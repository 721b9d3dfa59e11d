// These tests run the real main on a simulated machine, to see which pages it makes. options.tests,
// saving.tests and checksums.tests run it too, with the helpers that are here.
import server/scenarios { CommandResult, main_host, read_file, run_command, write_file }
import ./page { a4_in_color }
import ./puzzle { Level }
import ./svg_reading { letters_on_paper, not_black_or_white, pages, placing, texts }

pub fn with_tool(scene: fn()) { scenarios.run(main, autostart: false, scene) }

pub fn sheet_of(level: Level, seed: u64) -> Text {
  sheet.draw(maker.make(level, seed), seed, a4_in_color)
}

pub fn key_of(level: Level, seed: u64) -> Text {
  key.draw(maker.make(level, seed), seed, a4_in_color)
}

pub fn saved(name: Str) -> Text { read_file(name) else panic("the file wasn't saved") }

pub fn all_files() -> Map<Text, List<u8>> { main_host().edit_disk(disk => copy disk.files) }

fn seed_on(svg: Str) -> u64 {
  (_, some(rest)) = svg.cut_text("Seed: ") else panic("no seed is shown")
  rest.cut('.').0.to_u64() else panic("the seed isn't a number")
}

// A single puzzle

test "prints the sheet, or saves it" with scenarios {
  with_tool(() => {
    expect run_command("--seed 7") == CommandResult { stdout: sheet_of(:medium, 7) }
    expect run_command("-l hard -s 7 -o sheet.svg") == CommandResult {}
    expect read_file("sheet.svg") == sheet_of(:hard, 7)
  })
}

test "a random puzzle can be made again from the seed on its sheet" with scenarios {
  with_tool(() => {
    first = run_command("--level easy")
    expect first.stdout.contains("Level: easy.")
    expect run_command("--level easy --seed {seed_on(first.stdout)}") == first
  })
}

test "random seeds differ, and are below a million" with scenarios {
  with_tool(() => {
    seeds = List.filled_by(20, _ => seed_on(run_command("--level easy").stdout))
    expect Set.of(seeds).size == 20 and seeds.all(seed => seed < 1_000_000)
  })
}

test "saves the key of the same puzzle as the sheet" with scenarios {
  with_tool(() => {
    printed = run_command("--key key.svg").stdout
    seed = seed_on(printed)
    expect printed == sheet_of(:medium, seed)
    expect read_file("key.svg") == key_of(:medium, seed)
  })
}

test "a key that's made later is the one that came with the sheet" with scenarios {
  options = "--level {each(Level.all).name} --seed {each("0", "18446744073709551615")}"
  with_tool(() => {
    expect run_command("{options} --out sheet.svg --key key.svg") == CommandResult {}
    again = run_command("{options} --key later.svg")
    expect again.exit_code == 0 and read_file("sheet.svg") == again.stdout
    expect read_file("later.svg") is some(later) and read_file("key.svg") == later
  })
}

// Laid out from the right, easy 110's sheet would show its answer, and from the bottom, easy 63's.
table Known | level: Level | seed: u64 | answer: Str | hint: Str {
  easy_19   | :easy        | 19        | "DACBE"     | "One thing is enough to tell you."
  easy_110  | :easy        | 110       | "BADCE"     | "One thing is enough to tell you."
  easy_63   | :easy        | 63        | "ECDAB"     | "One thing is enough to tell you."
  medium_1  | :medium      | 1         | "CEBDAF"    | "No one thing will tell you."
  hard_77   | :hard        | 77        | "GFACBEHD"  | "No one thing will tell you."
}

test "known puzzles have their hints, and keys that lie in their answers' order" with scenarios {
  known = each(Known.all)
  options = "--level {known.level.name} --seed {known.seed}"
  with_tool(() => {
    expect run_command("{options} --out sheet.svg --key key.svg") == CommandResult {}
    sheet_svg = read_file("sheet.svg") else panic("the sheet wasn't saved")
    expect texts(sheet_svg)[1].ends_with("? {known.hint}")
    expect letters_on_paper(sheet_svg) == "ABCDEFGH"[..known.answer.size]

    key_svg = read_file("key.svg") else panic("the key wasn't saved")
    expect texts(key_svg)[1].replace(" → ", "") == known.answer
    expect letters_on_paper(key_svg) == known.answer
    expect key_svg.count("class='link ") == 2 * (known.answer.size - 1)
  })
}

// A class set

test "a class of thirty gets its sheets in one file, and its list and keys in another"
    with scenarios {
  with_tool(() => {
    expect run_command(
      "--level easy --seed 1 --count 30 --paper letter --out class.html --key keys.html"
    ) == CommandResult {}
    sheets = pages(saved("class.html"))
    keys = pages(saved("keys.html"))
    expect sheets.size == 30 and keys.size == 31
    expect (sheets + keys).all(svg => svg.contains(" width='8.5in' height='11in' "))

    seeds = List.filled_by(33, i => u64(i + 1)).filter(seed => seed is not 4 | 9 | 16)
    expect sheets.map(svg => seed_on(svg)) == seeds

    // Each sheet and key has the number, level, seed and answer of its row.
    rows = texts(keys[0])[5..].chunks(4).map(row => copy row)
    expect rows.size == 30
    expect run_command("--level easy --seed 1 --count 30 --list").stdout
      == rows.map(row => row.join(" ") + "\n").join("")
    expect rows[3] == ["4", "easy", "5", "DACEB"] and rows[29] == ["30", "easy", "33", "ECADB"]
    for i, row in rows {
      number = "Puzzle {row[0]}"
      foot = "Level: {row[1]}. Seed: {row[2]}."
      expect texts(sheets[i]).last_items(3) == [number, "Name:", foot]
      expect texts(keys[i + 1]).last_items(2) == [number, foot]
      expect letters_on_paper(keys[i + 1]) == row[3]
    }
  })
}

test "a forty-first puzzle gets a second page of the list, before the keys" with scenarios {
  with_tool(() => {
    expect run_command("--level mixed --seed 1 --count 41 --out class.html --key keys.html")
      == CommandResult {}
    keys = pages(saved("keys.html"))
    expect pages(saved("class.html")).size == 41 and keys.size == 2 + 41
    expect texts(keys[1])[5..] == ["41", "hard", "45", "EBDAHCFG"]
  })
}

test "a set of one is still a set, and is on A4 unless it's told otherwise" with scenarios {
  with_tool(() => {
    printed = run_command("--level easy --seed 40 --count 1").stdout
    expect printed.starts_with("<!doctype html>")
    [svg] = pages(printed) else panic("there's one sheet")
    expect svg.contains(" width='210mm' height='297mm' ")
    expect texts(svg).last_items(3) == ["Puzzle 1", "Name:", "Level: easy. Seed: 42."]
  })
}

test "a random set can be made again from the seed on its first sheet" with scenarios {
  options = "--level {each(Difficulty.all).name} --count 4"
  with_tool(() => {
    first = run_command("{options} --key keys.html")
    expect run_command("{options} --seed {seed_on(first.stdout)} --key later.html") == first
    expect saved("later.html") == saved("keys.html")
    expect seed_on(run_command(options).stdout) != seed_on(first.stdout)
  })
}

fn listed(lines: [Str]) -> CommandResult { CommandResult { stdout: lines.join("\n") + "\n" } }

test "--list prints a line for each puzzle" with scenarios {
  with_tool(() => {
    expect run_command("--level easy --seed 1 --count 8 --list") == listed([
      "1 easy 1 ECBAD",
      "2 easy 2 DCBAE",
      "3 easy 3 EACBD",
      "4 easy 5 DACEB",
      "5 easy 6 CEDAB",
      "6 easy 7 CBEAD",
      "7 easy 8 DCBEA",
      "8 easy 10 DBEAC",
    ])
    expect run_command("--level easy --seed 40 --count 1 --list") == listed(["1 easy 42 DBAEC"])
    expect run_command("-s 0 --count 3 --list")
      == listed(["1 medium 1 CEBDAF", "2 medium 2 DAFECB", "3 medium 3 DACBFE"])
    expect run_command("--level mixed --seed 7 --count 2 --list")
      == listed(["1 easy 7 CBEAD", "2 medium 8 EFBADC"])
    expect run_command("-l mixed -s 7 --count 4 --list")
      == listed(["1 easy 7 CBEAD", "2 easy 8 DCBEA", "3 medium 9 FBDECA", "4 hard 10 HAEBCFDG"])
    expect run_command("--level mixed --seed 19 --count 5 --list") == listed([
      "1 easy 19 DACBE",
      "2 easy 20 DCEBA",
      "3 medium 21 DFBACE",
      "4 medium 22 EDCABF",
      "5 hard 23 CAFBEGDH",
    ])
    expect run_command("--level hard --seed 18446744073709551614 --count 4 --list") == listed([
      "1 hard 18446744073709551614 AHBDECGF",
      "2 hard 18446744073709551615 CGDEFHAB",
      "3 hard 0 BCDGAFEH",
      "4 hard 1 CBDAEFGH",
    ])
  })
}

// Paper

test "a single puzzle can be on Letter paper" with scenarios {
  with_tool(() => {
    expect run_command("--level hard --seed 77 --paper letter --out sheet.svg --key key.svg")
      == CommandResult {}
    for svg in [saved("sheet.svg"), saved("key.svg")] {
      expect svg.starts_with("<svg xmlns='http://www.w3.org/2000/svg' width='8.5in' height='11in' ")
      expect not svg.contains("Puzzle") and not svg.contains("Name")
    }

    expect texts(saved("key.svg"))[1] == "G → F → A → C → B → E → H → D"
  })
}

// All of a page from its heading on.
fn drawing(svg: Str) -> Text {
  svg.cut_text("<text ").1 else panic("the page has no heading")
}

test "paper changes nothing that's drawn" (level: Level, seed: u64) {
  made = maker.make(level, seed)
  on_letter = Format { paper: :letter, style: :color }
  expect drawing(sheet.draw(made, seed, on_letter)) == drawing(sheet.draw(made, seed, a4_in_color))
  expect drawing(key.draw(made, seed, on_letter)) == drawing(key.draw(made, seed, a4_in_color))
}

// Outlines

fn is_black_and_white(svg: Str) -> Bool { not_black_or_white(svg).is_empty() }

test "--outline draws a single puzzle in black and white, on either paper" with scenarios {
  (options, size, answer) = each<(Text, Text, Text)>(
    ("--level easy --seed 158 --outline", " width='210mm' height='297mm' ", "A → E → B → D → C"),
    (
      "--outline --seed 751 --paper letter",
      " width='8.5in' height='11in' ",
      "F → A → E → D → C → B",
    ),
  )
  with_tool(() => {
    expect run_command("{options} --out sheet.svg --key key.svg") == CommandResult {}
    for svg in [saved("sheet.svg"), saved("key.svg")] {
      expect svg.contains(size) and is_black_and_white(svg)
    }

    expect texts(saved("key.svg"))[1] == answer
  })
}

test "--outline draws a set's sheets, list and keys in black and white" with scenarios {
  with_tool(() => {
    expect run_command(
      "--level easy --seed 2786 --count 1 --outline --out class.html --key keys.html"
    ) == CommandResult {}
    [sheet_svg] = pages(saved("class.html")) else panic("there's one sheet")
    [list_svg, key_svg] = pages(saved("keys.html")) else panic("there's a list and one key")
    expect [sheet_svg, list_svg, key_svg].all(svg => is_black_and_white(svg))
    expect texts(sheet_svg).last_items(3) == ["Puzzle 1", "Name:", "Level: easy. Seed: 2786."]
    expect texts(list_svg)[5..] == ["1", "easy", "2786", "EADBC"]
    expect letters_on_paper(key_svg) == "EADBC"

    // There's no gray around the pages either.
    for html in [saved("class.html"), saved("keys.html")] {
      expect html.split('#')
        .list()[1..]
        .all(rest => rest.starts_with("000") or rest.starts_with("fff'"))
    }
  })
}

// From seed 1, an easy set passes over 4 and 9.
test "--outline changes no puzzle, seed, word or place" with scenarios {
  options = "--level {each(Difficulty.all).name} --seed 1 --count 9 --paper {each(Paper.all).name}"
  with_tool(() => {
    expect run_command("{options} -o sheets -k keys") == CommandResult {}
    expect run_command("{options} -o plain_sheets -k plain_keys --outline") == CommandResult {}
    for name in ["sheets", "keys"] {
      expect placing(saved("plain_{name}")) == placing(saved(name))
      expect pages(saved("plain_{name}")).all(svg => is_black_and_white(svg))
    }
  })
}

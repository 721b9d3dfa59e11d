// Which command lines are refused, and which names a file may have.
import file_details
import server/scenarios { CommandResult, main_host, read_file, run_command, write_file }
import ./main { all_files, saved, with_tool }
import ./svg_reading { letters_on_paper, pages }

// Wrong options

test "a wrong option exits with 2, and prints no sheet" with scenarios {
  with_tool(() => {
    for arguments in ["--level tricky", "--seed -1", "--seed 18446744073709551616", "extra"] {
      refused = run_command(arguments)
      expect refused.exit_code == 2 and refused.stdout == "" and refused.stderr != ""
    }
  })
}

test "a seed that's too large is named, and the old sheet is kept" with scenarios {
  with_tool(() => {
    write_file("sheet.svg", "old sheet\n")
    given = all_files()
    refused = run_command("--seed 18446744073709551616 --out sheet.svg")
    expect refused.exit_code == 2 and refused.stdout == "" and refused.stderr.contains("--seed")
    expect all_files() == given
  })
}

table Refused  | arguments: Str                          | reason: Str {
  legal        | "--paper legal -o out -k key"           | "--paper has to be one of a4, letter"
  legal_set    | "--count 2 --paper legal -o out -k key" | "--paper has to be one of a4, letter"
  none_at_all  | "--count 0 -o out -k key"               | "--count must be 1 to 100"
  negative     | "--count -1 -o out -k key"              | "--count must be 1 to 100"
  too_many     | "--level easy --seed 1 --count 101"     | "--count must be 1 to 100"
  fraction     | "--count 2.5 -o out -k key"             | "--count has to be an integer"
  mixed_single | "--level mixed --seed 1"                | "--level mixed is only for sets, so it needs --count"
  mixed_saved  | "--level mixed -o out -k key"           | "--level mixed is only for sets, so it needs --count"
  list_single  | "--list"                                | "--list is only for sets, so it needs --count"
  list_out     | "--count 2 --list -o out"               | "--list draws nothing, so it can't go with --out, --key or --paper"
  list_key     | "--count 2 --list -k key"               | "--list draws nothing, so it can't go with --out, --key or --paper"
  list_a4      | "--count 2 --list --paper a4"           | "--list draws nothing, so it can't go with --out, --key or --paper"
  list_letter  | "--count 2 --list --paper letter"       | "--list draws nothing, so it can't go with --out, --key or --paper"
  list_outline | "--level easy --seed 1 --count 3 --list --outline" | "--list draws nothing, so it can't go with --outline"
  outline_yes  | "--outline=yes -o out -k key"           | "--outline doesn't take a value"
}

test "a wrong choice exits with 2, says why and writes nothing" with scenarios {
  refused = each(Refused.all)
  with_tool(() => {
    expect run_command(refused.arguments)
      == CommandResult { exit_code: 2, stderr: "snapshots: {refused.reason} (see --help)\n" }
    expect read_file("out") is none and read_file("key") is none
  })
}

test "--help tells of --outline" with scenarios {
  with_tool(() => { expect run_command("--help").stdout.contains("--outline ") })
}

// A set under a name that ends in .svg

fn refusal_of_svg(option: Str) -> CommandResult {
  reason = "a set is saved as HTML, so give {option} a name ending in .html, not .svg"
  CommandResult { exit_code: 2, stderr: "snapshots: {reason} (see --help)\n" }
}

test "a set isn't saved over a single puzzle's .svg files" with scenarios {
  with_tool(() => {
    for name in ["sheet.svg", "key.svg", "keys.SVG"] { write_file(name, "old {name}\n") }
    given = all_files()
    expect run_command("--count 30 --seed 1 --out sheet.svg --key key.svg")
      == refusal_of_svg("--out")
    expect run_command("--level easy --count 1 --seed 1 --key keys.SVG") == refusal_of_svg("--key")
    expect all_files() == given
  })
}

const svg_endings: List<Text> = [".svg", ".svG", ".sVg", ".sVG", ".Svg", ".SvG", ".SVg", ".SVG"]

test "a set is refused under any name ending in .svg, before any other trouble with the files"
    with scenarios {
  ending = each(svg_endings)
  (option, other) = each<(Text, Text)>(("--out", "--key"), ("--key", "--out"))
  with_tool(() => {
    for name in ["old{ending}", "folder{ending}/page", "other"] { write_file(name, "old") }
    given = all_files()
    for stem in ["", "old", "new", "set.html", "fête", "folder", "nowhere/set"] {
      for rest in ["--count 1", "--count 100 {other} other", "--count 2 {other} nowhere/other"] {
        expect run_command("{option} {stem}{ending} {rest}") == refusal_of_svg(option)
      }
    }

    expect run_command("--count 2 -o old{ending} -k old{ending}") == refusal_of_svg("--out")
    expect all_files() == given
  })
}

test "only the name that's typed counts, and not where a link leads" with scenarios {
  with_tool(() => {
    main_host().run_function(() => {
      file_details.make_symlink("page.svg", "link.html")
      file_details.make_symlink("page.html", "link.svg")
    })

    expect run_command("--count 1 --out link.svg") == refusal_of_svg("--out")
    expect run_command("--count 1 --out link.html") == CommandResult {}
    expect saved("page.svg").starts_with("<!doctype html>")
  })
}

// Any other name

// The files hold what they would under names with no ending.
fn expect_usual_pages(count: Str, sheet_name: Str, key_name: Str) {
  options = "--level easy --seed 1 {count}"
  printed = run_command("{options} --key usual").stdout
  expect run_command("{options} --out {sheet_name} --key {key_name}") == CommandResult {}
  expect saved(sheet_name) == printed and saved(key_name) == saved("usual")
}

test "a name that doesn't end in .svg doesn't change what's saved" with scenarios {
  ending = each("", ".html", "svg", ".svgz", ".svg.", ".svg.txt")
  count = each("", "--count 1")
  with_tool(() => expect_usual_pages(count, "sheet{ending}", "key{ending}"))
}

test "a single puzzle can be saved under a name that ends in .svg" with scenarios {
  ending = each(svg_endings)
  with_tool(() => expect_usual_pages("", "sheet{ending}", "key{ending}"))
}

test "a single puzzle is SVG, even under a name that says otherwise" with scenarios {
  with_tool(() => {
    expect run_command("--level hard --seed 3 --out sheet.html --key key.txt") == CommandResult {}
    expect saved("sheet.html").starts_with("<svg ") and saved("key.txt").starts_with("<svg ")
    expect letters_on_paper(saved("key.txt")) == "DBHCAEGF"
  })
}

test "a folder's name may end in .svg" with scenarios {
  count = each("", "--count 1")
  with_tool(() => {
    for name in ["sheet.svg/page", "key.svg/page"] { write_file(name, "old") }
    expect_usual_pages(count, "sheet.svg/page", "key.svg/page")
  })
}

test "a set can be saved under a name that only has .svg in it, or has no ending" with scenarios {
  with_tool(() => {
    expect run_command("--level easy --count 3 --seed 1 --out class.svg.html --key keys")
      == CommandResult {}
    expect pages(saved("class.svg.html")).size == 3
    expect pages(saved("keys"))[1..].map(svg => letters_on_paper(svg))
      == ["ECBAD", "DCBAE", "EACBD"]
  })
}

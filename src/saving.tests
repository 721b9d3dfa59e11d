// These tests run the whole command, to see what it leaves on a simulated disk. The scripts
// test/destinations.py and test/failed_saves.py try real pipes, devices and limits.
import file_details
import server/scenarios { CommandResult, main_host, read_file, run_command, write_file }
import ./class_set
import ./main { all_files, key_of, saved, sheet_of, with_tool }
import ./maker
import ./page { Format, a4_in_color }
import ./sheet

// Replacing files

test "existing files are replaced" with scenarios {
  with_tool(() => {
    for name in ["sheet.svg", "key.svg"] { write_file(name, "old ".repeat(50_000)) }
    expect run_command("-s 7 -o sheet.svg -k key.svg") == CommandResult {}
    expect read_file("sheet.svg") == sheet_of(:medium, 7)
    expect read_file("key.svg") == key_of(:medium, 7)
  })
}

test "saved files keep their permissions, and links stay links" with scenarios {
  out = each("", "-o sheet_link")
  with_tool(() => {
    for name in ["sheet", "key"] { write_file(name, "old") }
    main_host().run_function(() => {
      file_details.chmod("sheet", 0o664)
      file_details.chmod("key", 0o600)
      file_details.make_symlink("sheet", "sheet_link")
      file_details.make_symlink("key", "key_link")
    })

    done = run_command("-s 7 -k key_link {out}")
    expect done.exit_code == 0 and saved("key") == key_of(:medium, 7)
    expect (if out == "" { done.stdout } else { saved("sheet") }) == sheet_of(:medium, 7)
    main_host().run_function(() => {
      expect file_details.metadata("sheet", follow: false)?.mode == 0o664
      expect file_details.metadata("key", follow: false)?.mode == 0o600
      expect file_details.link_target("sheet_link") == "sheet".bytes
      expect file_details.link_target("key_link") == "key".bytes
    })
  })
}

// A key that would take the sheet's place

test "the key is never saved over the sheet" with scenarios {
  with_tool(() => {
    expect run_command("-s 7 -o page.svg -k ./page.svg") == CommandResult {
      exit_code: 2,
      stderr: "snapshots: the key wasn't saved, since --key names the sheet's file\n",
    }

    expect read_file("page.svg") == sheet_of(:medium, 7)
  })
}

test "with --outline, the key still isn't saved over the sheet" with scenarios {
  with_tool(() => {
    expect run_command("--level easy --seed 158 --outline --out page.svg --key page.svg")
      == CommandResult {
        exit_code: 2,
        stderr: "snapshots: the key wasn't saved, since --key names the sheet's file\n",
      }

    format = Format { paper: :a4, style: :outline }
    expect saved("page.svg") == sheet.draw(maker.make(:easy, 158), 158, format)
  })
}

test "a set's keys aren't saved over its sheets, which still replace the old ones" with scenarios {
  with_tool(() => {
    write_file("class.html", "old sheets\n")
    refused = run_command("-l easy -s 1 --count 2 -o class.html -k ./class.html")
    expect refused.exit_code == 2 and refused.stdout == "" and refused.stderr.contains("--key")
    expect saved("class.html") == sheet.draw_set(class_set.make(:easy, 2, 1), a4_in_color)
  })
}

test "the key isn't saved over the sheet by a link or in capitals, even if both are new"
    with scenarios {
  files = each("-o page -k link", "-o link -k page", "-o page -k PAGE")
  with_tool(() => {
    main_host().edit_disk(disk => { disk.ignores_case = true })
    main_host().run_function(() => file_details.make_symlink("page", "link"))
    expect run_command("-s 7 {files}").exit_code == 2
    expect all_files().values() == [copy sheet_of(:medium, 7).bytes]
  })
}

test "a key that names the sheet's file needs no room on the disk" with scenarios {
  sheet_svg = sheet_of(:medium, 7)
  with_tool(() => {
    main_host().edit_disk(disk => { disk.free_bytes = sheet_svg.size })
    expect run_command("-s 7 -o page.svg -k ./page.svg").exit_code == 2
    expect read_file("page.svg") == sheet_svg
  })
}

// A file that can't be written

test "a file that can't be saved exits with 1" with scenarios {
  with_tool(() => {
    expect run_command("-o nowhere/sheet.svg") == CommandResult {
      exit_code: 1,
      stderr: "snapshots: \"nowhere/sheet.svg\": no such file or folder\n",
    }

    expect run_command("-o sheet.svg -k nowhere/key.svg") == CommandResult {
      exit_code: 1,
      stderr: "snapshots: \"nowhere/key.svg\": no such file or folder\n",
    }
  })
}

test "when one file can't be saved, the other is left alone and nothing is printed" with scenarios {
  (arguments, complaint) = each<(Text, Text)>(
    (
      "--level easy --count 30 --seed 500 --out class.html --key Keys/keys.html",
      "\"Keys/keys.html\": no such file or folder",
    ),
    ("--level easy --seed 2 --key missing/key.svg", "\"missing/key.svg\": no such file or folder"),
    ("--level hard --seed 3 --out sheet.svg --key answers", "\"answers\": it's a folder"),
    (
      "--level easy --seed 4 --out missing/sheet.svg --key key.svg",
      "\"missing/sheet.svg\": no such file or folder",
    ),
  )
  with_tool(() => {
    for name in ["class.html", "keys.html", "answers/note.txt", "key.svg"] {
      write_file(name, "old {name}\n")
    }

    given = all_files()
    expect run_command(arguments)
      == CommandResult { exit_code: 1, stderr: "snapshots: {complaint}\n" }
    expect all_files() == given
  })
}

type Obstacle = missing_folder | file_for_folder | read_only_folder | read_only_file | folder | loop

// Returns a name that can't be written.
fn obstructed(obstacle: Obstacle) -> Text {
  write_file("place/page", "old")
  main_host().run_function(() => {
    match obstacle {
      :missing_folder => "nowhere/page"
      :file_for_folder => "place/page/page"
      :read_only_folder => {
        file_details.chmod("place", 0o555)
        "place/page"
      }
      :read_only_file => {
        file_details.chmod("place/page", 0o444)
        "place/page"
      }
      :folder => "place"
      :loop => {
        file_details.make_symlink("loop", "loop")
        "loop"
      }
    }
  })
}

test "whatever is in the way of either file, nothing is changed or printed" with scenarios {
  obstacle = each(Obstacle.all)
  count = each("", "--count 1")
  with_tool(() => {
    bad = obstructed(obstacle)
    write_file("old", "old")
    main_host().run_function(() => file_details.make_symlink("old", "link"))
    given = all_files()

    var choices: List<Text> = ["-k {bad}", "-o {bad}", "-o {bad} -k elsewhere/key"]
    for good in ["old", "new", "link"] { choices += ["-o {good} -k {bad}", "-o {bad} -k {good}"] }

    for files in choices {
      failed = run_command("-l easy -s 1 {count} {files}")
      expect failed.exit_code == 1 and failed.stdout == "" and failed.stderr.contains("\"{bad}")
      expect all_files() == given
    }
  })
}

test "however much room the disk has, both pages are saved or neither is" with scenarios {
  has_old_files = each(false, true)
  is_printed = each(false, true)
  sheet_svg = sheet_of(:easy, 1)
  key_svg = key_of(:easy, 1)
  for_sheet = if is_printed { 0 } else { sheet_svg.size }
  needed = for_sheet + key_svg.size
  room = each(0, 1, for_sheet / 2, for_sheet, needed - key_svg.size / 2, needed - 1, needed)
  with_tool(() => {
    if has_old_files {
      for name in ["sheet", "key"] { write_file(name, "old") }
    }

    var expected = all_files()
    main_host().edit_disk(disk => { disk.free_bytes = room })
    done = run_command("-l easy -s 1 -k key {if is_printed { "" } else { "-o sheet" }}")
    if room < needed {
      unsaved = if room < for_sheet { "sheet" } else { "key" }
      expect done
        == CommandResult { exit_code: 1, stderr: "snapshots: \"{unsaved}\": the disk is full\n" }
    } else {
      expect done == CommandResult { stdout: if is_printed { sheet_svg } else { "" } }
      expected["key"] = copy key_svg.bytes
      if not is_printed { expected["sheet"] = copy sheet_svg.bytes }
    }

    expect all_files() == expected
  })
}

// A disk on a network may only say that it's full when a file is synced.
test "if the disk fails to keep either page, nothing is changed or printed" with scenarios {
  (files, good_syncs) =
    each<(Text, Int)>(("-k key", 0), ("-o sheet -k key", 0), ("-o sheet -k key", 1))
  with_tool(() => {
    for name in ["sheet", "key"] { write_file(name, "old") }
    given = all_files()
    main_host().edit_disk(disk => { disk.syncs_before_failure = good_syncs })
    failed = run_command("-l easy -s 1 {files}")
    expect failed.exit_code == 1 and failed.stdout == ""
    expect all_files() == given
  })
}

test "a set's files fail as a single puzzle's do" with scenarios {
  files = each("-o page -k ./page", "-o nowhere/page -k key", "-o page -k nowhere/key")
  with_tool(() => {
    single = run_command("-s 7 {files}")
    expect single.exit_code != 0 and run_command("-s 7 --count 2 {files}") == single
    expect read_file("key") is none
    if single.exit_code == 2 {
      expect saved("page") == sheet.draw_set(class_set.make(:medium, 2, 7), a4_in_color)
    } else {
      expect read_file("page") is none
    }
  })
}

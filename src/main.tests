// These tests run the real main on a simulated machine.
import server/scenarios { CommandResult, read_file, run_command }

fn with_tool(scene: fn()) { scenarios.run(main, autostart: false, scene) }

fn sheet_of(level: Level, seed: u64) -> Text { sheet.draw(maker.make(level, seed), seed) }

test "prints the sheet, or saves it" with scenarios {
  with_tool(() => {
    expect run_command("--seed 7") == CommandResult { stdout: sheet_of(:medium, 7) }
    expect run_command("-l hard -s 7 -o sheet.svg") == CommandResult {}
    expect read_file("sheet.svg") == sheet_of(:hard, 7)
  })
}

test "a random puzzle can be made again from the seed on its sheet" with scenarios {
  with_tool(() => {
    first = run_command("--level easy")
    (_, some(rest)) = first.stdout.cut_text("Level: easy. Seed: ") else panic("no seed is shown")
    expect run_command("--level easy --seed {rest.cut('.').0}") == first
  })
}

test "a wrong option exits with 2, and prints no sheet" with scenarios {
  with_tool(() => {
    for arguments in ["--level tricky", "--seed -1", "--seed 18446744073709551616", "extra"] {
      refused = run_command(arguments)
      expect refused.exit_code == 2 and refused.stdout == "" and refused.stderr != ""
    }
  })
}

test "a file that can't be saved exits with 1" with scenarios {
  with_tool(() => {
    expect run_command("-o nowhere/sheet.svg") == CommandResult {
      exit_code: 1,
      stderr: "snapshots: \"nowhere/sheet.svg\": no such file or folder\n",
    }
  })
}

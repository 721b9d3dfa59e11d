// Pins the bytes of some pages, so that no drawing changes by accident. Before you change a
// checksum, run test/solve.py, which looks at whether the new pages can still be read and solved.
import crc
import server/scenarios { CommandResult, run_command }
import ./main { saved, with_tool }

const four_seeds: [u64] = [0, 4, 77, 18_446_744_073_709_551_615]

// A checksum is of each seed's sheet and then its key, all joined together. A4 is the default, so
// naming it changes none.
table Pinned     | options: Str                         | seeds: [u64] | checksum: u32 {
  easy           | "-l easy"                            | four_seeds   | 4241351416
  easy_a4        | "-l easy --paper a4"                 | four_seeds   | 4241351416
  medium         | "-l medium"                          | four_seeds   | 3213171696
  medium_a4      | "-l medium --paper a4"               | four_seeds   | 3213171696
  hard           | "-l hard"                            | four_seeds   | 3156665615
  hard_a4        | "-l hard --paper a4"                 | four_seeds   | 3156665615
  easy_158       | "-l easy"                            | [158]        | 3320218900
  hard_3         | "-l hard"                            | [3]          | 2673843134
  letter         | "-l hard --paper letter"             | [77]         | 3629203257
  set            | "-l mixed --count 12"                | [1]          | 1942610441
  long_set       | "-l mixed --count 41"                | [1]          | 3924230833
  letter_set     | "-l mixed --count 12 --paper letter" | [100]        | 656364876
  outline        | "-l medium --outline"                | [1]          | 3479878577
  outline_letter | "-l hard --paper letter --outline"   | [77]         | 4077689626
  outline_set    | "-l mixed --count 12 --outline"      | [1]          | 894080333
}

test "pages and sets keep their bytes, whether they're printed or saved" with scenarios {
  pinned = each(Pinned.all)
  with_tool(() => {
    var pages = ""
    for seed in pinned.seeds {
      options = "{pinned.options} --seed {seed}"
      expect run_command("{options} -o sheet -k key") == CommandResult {}
      pages.add(saved("sheet") + saved("key"))
      expect run_command("{options} -k again") == CommandResult { stdout: saved("sheet") }
      expect saved("again") == saved("key")
    }

    expect crc.crc32(0, pages) == pinned.checksum

    // Where there's no browser, only these checksums would notice the lemonade losing its bubbles.
    if pinned.options.contains("--outline") {
      expect saved("sheet").contains("class='prop lemonade'")
    }
  })
}

// What -o saves, and which files it spares.
import file_details
import server/scenarios { CommandResult, check_all_or_nothing, read_file, run_command, write_file }
import ../main { last_months, refusal, sales_2025, sales_2026, with_tool }

test "-o saves what would be printed" with scenarios {
  with_tool(() => {
    expect run_command("2025.csv 2026.csv -o saved") == CommandResult {}
    expect read_file("saved") == run_command("2025.csv 2026.csv").stdout
  })
}

test "whatever fails, the saved file is the old one or the new one" with scenarios {
  with_tool(() => {
    write_file("saved", last_months)
    check_all_or_nothing("2025.csv 2026.csv -o saved")
  })
}

fn spared(file: Str) -> CommandResult {
  refusal(2, "{file} isn't a chart or a table from bridge. To replace it, delete it first")
}

test "an input is never overwritten" with scenarios {
  with_tool(() => {
    for out in ["2025.csv", "./2026.csv"] {
      expect run_command("2025.csv 2026.csv -o {out}") == refusal(2, "--out is one of the inputs")
    }

    expect read_file("2025.csv") == sales_2025 and read_file("2026.csv") == sales_2026
  })
}

test "-o spares another year's file, as when -o *.csv leaves out the chart's name" with scenarios {
  with_tool(() => {
    write_file("2024.csv", sales_2025)
    expect run_command("-o 2024.csv 2025.csv 2026.csv") == spared("2024.csv")
    expect read_file("2024.csv") == sales_2025
  })
}

test "-o spares a workbook, and a file with semicolons" with scenarios {
  with_tool(() => {
    contents = each("PK\u{3}\u{4}\u{14}\u{0}", "product;units;price\nTea;90;2\n")
    write_file("2024", contents)
    expect run_command("2025.csv 2026.csv -o 2024") == spared("2024")
    expect read_file("2024") == contents
  })
}

// The ways that a sales file may be laid out, whether or not its rows can be read.
data Layout { has_mark: Bool, blank_rows: u8, first_column: u8, is_quoted: Bool, rows: List<u8> }

fn Layout.contents(self, other_column: [u8]) -> List<u8> {
  names = ["Product", " units", "PRICE "]
  quote = if @is_quoted { "\"" } else { "" }
  header = [0, 1, 2].map(index => "{quote}{names[(index + @first_column) % 3]}{quote}").join(",")
  mark = if @has_mark { "\u{feff}" } else { "" }
  concat([mark, ",,\r\n".repeat(@blank_rows), header, other_column, "\r\n", @rows])
}

test "-o spares any file with a sales header, whatever its name" (layout: Layout) with scenarios {
  // The last is "Année" in Windows-1252, which has to be converted before it can be an input.
  other_columns: List<List<u8>> = [[], copy ",price".bytes, concat([",Ann", [0xe9], "e"])]
  with_tool(() => {
    for other_column in other_columns {
      write_file("export", layout.contents(other_column))
      expect run_command("2025.csv 2026.csv -o export") == spared("export")
      expect scenarios.read_file_bytes("export") == layout.contents(other_column)
    }
  })
}

const own_starts: [Str] = ["<svg", "Revenue rose by", "Revenue fell by", "Revenue was unchanged"]

fn check_saving_over(contents: [u8]) {
  write_file("old", contents)
  outcome = run_command("2025.csv 2026.csv --table -o old")
  if contents.is_empty() or own_starts.any(start => contents.starts_with(start)) {
    expect outcome == CommandResult {}
    expect read_file("old") == run_command("2025.csv 2026.csv --table").stdout
  } else {
    expect outcome == spared("old")
    expect scenarios.read_file_bytes("old") == contents
  }
}

test "a file is replaced just if it's empty or begins as the output does" (
  noise: List<u8>,
  choice: u8,
  length: u8,
) with scenarios {
  start = own_starts[choice % own_starts.size].bytes
  with_tool(() => {
    check_saving_over(noise)
    check_saving_over(concat([start, noise]))
    check_saving_over(concat([noise, start]))
    check_saving_over(concat([start[..length % start.size], noise]))
  })
}

test "-o spares a file that only nearly begins as the output does" with scenarios {
  with_tool(() => {
    for contents in ["\n", " <svg", "<SVG", "\u{feff}<svg", "Revenue", "Revenue by product\n"] {
      check_saving_over(contents)
    }

    for start in own_starts { check_saving_over(start[..start.size - 1]) }
  })
}

test "-o spares a file that it can't read" with scenarios {
  with_tool(() => {
    write_file("locked", "Revenue was unchanged\n")
    scenarios.main_host().edit_disk(disk => {
      with Fs, Disk, FileInfo, FileControl = edit disk { file_details.chmod("locked", 0o200) }
    })

    expect run_command("2025.csv 2026.csv -o locked") == spared("locked")
  })
}

test "-o spares sales whose header begins as the output does" with scenarios {
  with_tool(() => {
    contents = "{each(own_starts)},product,units,price\n5%,Tea,90,2\n"
    write_file("2024.csv", contents)
    expect run_command("2025.csv 2026.csv -o 2024.csv") == spared("2024.csv")
    expect read_file("2024.csv") == contents
  })
}

test "whatever the command saves can be replaced, even if it mentions the columns" with scenarios {
  with_tool(() => {
    write_file("odd.csv", sales_2026 + "\"product,units,price\",1,1\n")
    write_file("saved", "")
    for files in ["2025.csv odd.csv", "odd.csv 2025.csv", "odd.csv odd.csv"] {
      for options in ["", "", " --table", " --table", ""] {
        expect run_command("{files} -o saved{options}") == CommandResult {}
        expect read_file("saved") == run_command("{files}{options}").stdout
      }
    }
  })
}

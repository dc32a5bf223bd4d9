// The input's format, its mistakes, and the warning about a comment inside a frame.
import server/scenarios { CommandResult, run_command, write_file }
import ../main { two_frames, with_tool }
import ./commands { expect_lines, has_folder, one_minus, one_plus, printed, refusal }
import ./frames { FrameCount, bottom_row, top_row }
import ./pictures { checksums, saved_file, saved_files }

test "a file may have CR LF, tabs, plus signs and the ends of the 32-bit range" with scenarios {
  text = "  # t=0\r\n-2147483648,+2147483647\t2147483647,2147483647\r\n"
    + "-2147483648,-2147483648 \t 2147483647,-2147483648\r\n \r\n\r\n"
    + "-9000000,-9000000 9000000,-9000000\r\n-9000000,9000000 9000000,9000000"
  with_tool(() => {
    write_file("waves.txt", text)
    expect run_command("waves.txt -o out/deep")
      == CommandResult { stdout: printed([one_plus, one_minus]) }
    expect checksums("out/deep") == [0x4132_3847, 0x91a9_579a]
  })
}

test "a mistake in the input is reported with its line, and nothing is written" with scenarios {
  with_tool(() => {
    expect run_command("-o out", input: "{two_frames}\n1,1 oops\n")
      == refusal(1, "line 7: sample 2 isn't two integers, as in 12,-7")
    expect saved_file(1) is none
  })
}

test "no folder is made for an input that's wrong or missing" with scenarios {
  (file, input, expected) = each(
    (
      "",
      "1,1 1,1\n1,1 1,2147483648\n",
      refusal(1, "line 2: sample 2 has a part that won't fit in 32 bits"),
    ),
    (
      "",
      "-5,5 5,5\n-5,-5 5,-5\n\n# t=1\n-5,5 5,5\n-5,-5 5,-5\n5,5 5,5\n",
      refusal(1, "line 5: this frame has 3 rows, but the first has 2"),
    ),
    ("missing.txt", "", refusal(2, "\"missing.txt\": no such file or folder")),
  )

  with_tool(() => {
    expect run_command("{file} -o out", input: input) == expected
    expect not has_folder("out")
  })
}

fn comment_warning(line: Int) -> Text {
  "wavecolor: warning: line {line}: "
    + "this comment is inside a frame; only a blank line ends a frame\n"
}

test "frames that only a comment parts are joined, with a warning" with scenarios {
  with_tool(() => {
    expect run_command("-o out", input: "# t=0\n{top_row}{bottom_row}# t=1\n{top_row}{bottom_row}")
      == CommandResult {
        stdout: printed(["3 vortices (2 counterclockwise, 1 clockwise)"]),
        stderr: comment_warning(4),
      }
  })
}

test "a comment before or after a frame gets no warning" with scenarios {
  input = "# t=0\n{top_row}{bottom_row}# end\n\n# t=1\n{top_row}{bottom_row}# end\n"
  with_tool(() => { expect_lines("", input, [one_plus, one_plus]) })
}

test "only the run's first comment between rows is warned of" with scenarios {
  input = ["", "# a\n# b\n", "# c\n"].map(between => "{top_row}{between}{bottom_row}").join("\n")
  stdout = printed([one_plus; 3])
  with_tool(() => {
    expect run_command("-o out", input: input)
      == CommandResult { stdout, stderr: comment_warning(5) }
  })
}

test "an input with a comment between rows and a mistake gets only its error" with scenarios {
  (rest, message) = each(
    ("5,5\n", "line 4: this row has 1 sample, but the first has 2"),
    ("\n{top_row}", "line 5: this frame has 1 row, but the first has 2"),
  )

  with_tool(() => {
    expect run_command("-o out", input: "{top_row}# a\n{bottom_row}{rest}") == refusal(1, message)
  })
}

type RowCount = Int where 1 <= it <= 3
type Aside = comment | indented_comment | gap

test "comments change no picture or line, and the first that's inside a frame is warned of" (
  count: FrameCount,
  rows: RowCount,
  asides: List<(u8, Aside)>,
) with scenarios {
  plain = "1,2 3,4\n".repeat(rows) + "\n"
  var lines = plain.repeat(count).lines().map(line => "{line}")
  for (place, aside) in asides {
    at = Int(place) % (lines.size + 1)
    match aside {
      :comment => lines.insert(at, "# 5,6 7,8")
      :indented_comment => lines.insert(at, " \t#")
      :gap => if at == 0 or lines[at - 1].is_blank() { lines.insert(at, " ") }
    }
  }

  // A comment is inside a frame if the nearest other line on each side of it is a row.
  inside = List.filled_by(lines.size, at => at).first_where(at => {
    above = lines[..at].last_where(line => not line.contains("#")) else return false
    below = lines[at..].first_where(line => not line.contains("#")) else return false
    lines[at].contains("#") and not above.is_blank() and not below.is_blank()
  })

  with_tool(() => {
    usual = run_command("-o usual --zoom 1", input: plain.repeat(count))
    stderr = inside.map(at => comment_warning(at + 1)) else ""
    expect run_command("-o out --zoom 1", input: lines.join("\n"))
      == CommandResult { stdout: usual.stdout, stderr }
    expect saved_files("out", count) == saved_files("usual", count)
  })
}

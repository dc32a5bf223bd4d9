// The printed lines, when nobody reads them or a save fails.
import server/scenarios { CommandResult, run_command, start_command, write_file }
import ../main { with_tool }
import ./commands { leftover_warning, no_vortices, one_minus, one_plus, printed, refusal }
import ./frames { FrameCount, bottom_row, top_row }
import ./pictures { checksums, name_of, saved_file, saved_files }

// Runs the command with its output going to a pipe that's closed from the start.
fn run_unread(arguments: Str, input: Str) -> CommandResult {
  tool = start_command(arguments)
  tool.close_output()
  tool.type_text(input)
  tool.close_input()
  exit_code = tool.wait_for_exit(10s) else panic("the command didn't end")
  CommandResult { exit_code, stdout: tool.stdout(), stderr: tool.stderr() }
}

test "the same pictures are saved if nobody reads the printed lines" with scenarios {
  input = "-5,5 5,5\n-5,-5 5,-5\n\n3,0 3,1\n3,-1 4,0\n\n-5,-5 5,-5\n-5,5 5,5\n"
  stdout = printed([one_plus, no_vortices, one_minus])
  with_tool(() => {
    expect run_command("-o read", input: input) == CommandResult { stdout }
    expect run_unread("-o unread", input) == CommandResult { exit_code: 141 }
    expect saved_files("unread", 3).count(file => file is not none) == 3
    expect saved_files("unread", 3) == saved_files("read", 3)
  })
}

test "a failed save stops the run, and the picture before it gets its line" with scenarios {
  with_tool(() => {
    write_file("out/frame-0002.png/inside", "x")
    expect run_command("-o out", input: "{top_row}{bottom_row}\n".repeat(3)) == CommandResult {
      ..refusal(3, "\"out/frame-0002.png\": it's a folder"),
      stdout: printed([one_plus]),
    }

    expect checksums("out") == [0xd0cf_2684]
    expect saved_file(3) is none
  })
}

test "a run saves and reports the same, whether or not its lines are read" (
  count: FrameCount,
  blocked: FrameCount?,
  has_leftover: Bool,
) with scenarios {
  // A folder with a picture's name makes that save fail.
  saved = min(count, (blocked else count + 1) - 1)
  stderr = if saved < count {
    "wavecolor: \"out/{name_of(saved + 1)}\": it's a folder\n"
  } else if has_leftover {
    leftover_warning("frame-0009.png")
  } else {
    ""
  }

  input = "1,1 1,1\n1,1 1,1\n\n".repeat(count)
  stdout = printed(List.filled(saved, no_vortices))
  is_read = each(true, false)
  with_tool(() => {
    expect run_command("-o whole --zoom 1", input: input).exit_code == 0
    if saved < count { write_file("out/{name_of(saved + 1)}/inside", "") }
    if has_leftover { write_file("out/frame-0009.png", "old") }

    if is_read {
      expect run_command("-o out --zoom 1", input: input)
        == CommandResult { exit_code: if saved < count { 3 } else { 0 }, stdout, stderr }
    } else {
      expect run_unread("-o out --zoom 1", input)
        == CommandResult { exit_code: if saved < count { 3 } else { 141 }, stderr }
    }

    expect saved_files("out", count)
      == saved_files("whole", saved) + List.filled(count - saved, none)
  })
}

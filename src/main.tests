// These tests run the real main on a simulated machine.
import server/scenarios { CommandResult, run_command }

// A vortex, and then a flat frame.
const two_frames = "-90,90 90,90\n-90,-90 90,-90\n\n40,0 40,0\n40,0 40,0\n"

fn with_tool(scene: fn()) {
  scenarios.run(main, autostart: false, files: [("in", two_frames)], scene)
}

fn refusal(exit_code: u8, message: Str) -> CommandResult {
  CommandResult { exit_code, stderr: "wavecolor: {message}\n" }
}

test "frames come from a file or from standard input" with scenarios {
  with_tool(() => {
    expected = CommandResult { stdout: "frame 1: 1 vortex\nframe 2: 0 vortices\n" }
    expect run_command("in") == expected
    expect run_command("", input: two_frames) == expected
    expect run_command("-", input: two_frames) == expected
  })
}

test "a mistake in the input is reported with its line" with scenarios {
  with_tool(() => {
    expect run_command("", input: "{two_frames}\n1,1 oops\n")
      == refusal(1, "line 7: sample 2 isn't two integers, as in 12,-7")
  })
}

test "a missing file is reported" with scenarios {
  with_tool(() => {
    expect run_command("x") == refusal(2, "\"x\": no such file or folder")
  })
}

test "--floor sets the noise floor" with scenarios {
  with_tool(() => {
    // The vortex's corners have a size of 127.3.
    expect run_command("in --floor 127").stdout.contains("1 vortex")
    expect run_command("in --floor 128").stdout.count("0 vortices") == 2
  })
}

// These tests run the real main on a simulated machine.
import server/scenarios { CommandResult, read_file_bytes, run_command }

// A vortex, and then a flat frame.
const two_frames = "-90,90 90,90\n-90,-90 90,-90\n\n40,0 40,0\n40,0 40,0\n"

fn with_tool(scene: fn()) {
  scenarios.run(main, autostart: false, files: [("in", two_frames)], scene)
}

fn refusal(exit_code: u8, message: Str) -> CommandResult {
  CommandResult { exit_code, stderr: "wavecolor: {message}\n" }
}

test "each frame of a file or of standard input gets a picture" with scenarios {
  source = each("in", "-", "")
  with_tool(() => {
    stdout = "frame-0001.png: 1 vortex (1 counterclockwise, 0 clockwise)\n"
      + "frame-0002.png: no vortices\n"
    expect run_command("{source} -o a/b --zoom 8", input: two_frames) == CommandResult { stdout }
    expect read_file_bytes("a/b/frame-0002.png") is some(file) and file[1..4] == "PNG".bytes
  })
}

test "a mistake in the input is reported with its line, and nothing is written" with scenarios {
  with_tool(() => {
    expect run_command("-o out", input: "{two_frames}\n1,1 oops\n")
      == refusal(1, "line 7: sample 2 isn't two integers, as in 12,-7")
    expect read_file_bytes("out/frame-0001.png") is none
  })
}

test "a file that can't be read or written is reported" with scenarios {
  with_tool(() => {
    expect run_command("x -o out") == refusal(2, "\"x\": no such file or folder")
    expect run_command("in -o in") == refusal(3, "\"in\": it isn't a folder")
  })
}

test "pictures that a longer run left are kept, with a warning" with scenarios {
  with_tool(() => {
    for _ in 0..2 { expect run_command("in -o out --zoom 8").stderr == "" }
    expect run_command("-o out", input: "1,1") == CommandResult {
      stdout: "frame-0001.png: no vortices\n",
      stderr: "wavecolor: warning: frame-0002.png and any after it are left from an earlier run\n",
    }

    expect read_file_bytes("out/frame-0002.png") is not none
  })
}

test "a wrong option is refused" with scenarios {
  options = each("", "-o out --zoom 0", "-o out --zoom 1025", "-o out --floor=-1")
  with_tool(() => { expect run_command("in {options}").exit_code == 2 })
}

test "--floor sets the noise floor" with scenarios {
  with_tool(() => {
    // The vortex's corners have a size of 127.3.
    expect run_command("in -o out --zoom 8 --floor 127").stdout.contains("1 vortex")
    expect run_command("in -o out --zoom 8 --floor 128").stdout.count("no vortices") == 2
  })
}

expect picture_name(0, 9999) == "frame-0001.png"
expect picture_name(0, 10_000) == "frame-00001.png"

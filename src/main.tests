// These tests run the real main on a simulated machine. Those of each subject are in runs/.
import server/scenarios { CommandResult, run_command }
import ./runs/commands { has_folder, no_vortices, one_plus, printed, refusal }
import ./runs/pictures { saved_file }

// A vortex, and then a flat frame.
pub const two_frames = "-90,90 90,90\n-90,-90 90,-90\n\n40,0 40,0\n40,0 40,0\n"

// Runs a scene on a machine that has the tool, the program mv, and `two_frames` in the file in.
pub fn with_tool(scene: fn()) {
  scenarios.run(main, autostart: false, files: [("in", two_frames)], other_programs: mv, scene)
}

fn mv(_name: Str) -> u8 {
  [from, to] = Env.args() else return 2
  io.rename("{from}", "{to}") catch _ { return 1 }
  0
}

test "each frame of a file or of standard input gets a picture" with scenarios {
  source = each("in", "-", "")
  with_tool(() => {
    stdout = printed([one_plus, no_vortices])
    expect run_command("{source} -o a/b --zoom 8", input: two_frames) == CommandResult { stdout }
    expect saved_file(2, "a/b") is some(file) and file[1..4] == "PNG".bytes
  })
}

test "a file that can't be read or written is reported" with scenarios {
  with_tool(() => {
    expect run_command("x -o out") == refusal(2, "\"x\": no such file or folder")
    expect run_command("in -o in") == refusal(3, "\"in\": it isn't a folder")
  })
}

test "a wrong option is refused" with scenarios {
  options = each("", "-o out --zoom 0", "-o out --zoom 1025", "-o out --floor=-1")
  with_tool(() => { expect run_command("in {options}").exit_code == 2 })
}

test "a plot of more than a billion pixels is refused, and no folder is made" with scenarios {
  input = "{"0,0 ".repeat(31)}0,0\n".repeat(32)
  with_tool(() => {
    expect run_command("-o out --zoom 1024", input: input)
      == refusal(2, "a plot would be 31745 by 31745 pixels, which is more than 1000000000")
    expect not has_folder("out")
  })
}

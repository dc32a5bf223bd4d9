// The tests in this folder run the real main on a simulated machine, with a file for each subject.
// This one has what they share for running a command and checking what it prints.
import server/scenarios { CommandResult, run_command }
import ../lettering { read_charges }
import ./pictures { name_of, saved_pixels }

// What a line says of a frame's marks.
pub const no_vortices = "no vortices"
pub const one_plus = "1 vortex (1 counterclockwise, 0 clockwise)"
pub const one_minus = "1 vortex (0 counterclockwise, 1 clockwise)"

// The standard output of a run whose lines say this of its frames.
pub fn printed(lines: [Str]) -> Text {
  List.filled_by(lines.size, index => "{name_of(index + 1)}: {lines[index]}\n").join("")
}

pub fn refusal(exit_code: u8, message: Str) -> CommandResult {
  CommandResult { exit_code, stderr: "wavecolor: {message}\n" }
}

pub fn leftover_warning(name: Str, others: Str = "after it") -> Text {
  "wavecolor: warning: {name} and any {others} are left from an earlier run\n"
}

// Paints into the folder out, and expects these lines and no message. Each picture has to have a
// label for just the cores that its line lists.
pub fn expect_lines(options: Str, input: Str, lines: [Str]) {
  expect run_command("-o out {options}", input: input) == CommandResult { stdout: printed(lines) }
  for at, line in lines {
    listed = line.words()
      .filter(word => word.ends_with(",") or word.ends_with(")"))
      .map(word => "{word.trim_chars(ascii_set("(),"))}")
      .filter(word => word.starts_with("+") or word.starts_with("-"))
    expect read_charges(saved_pixels(at + 1)).map(label => label.text).sorted() == listed.sorted()
  }
}

pub fn has_folder(path: Str) -> Bool {
  scenarios.main_host().edit_disk(disk => disk.is_folder(path))
}

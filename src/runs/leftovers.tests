// Pictures that an earlier run left in the folder.
import server/scenarios { CommandResult, read_file_bytes, run_command, write_file }
import ../main { with_tool }
import ./commands { leftover_warning, no_vortices, one_plus, printed }
import ./frames { FrameCount, bottom_row, top_row }
import ./pictures { checksums, saved_file }

const other_files = ["frame-7.png", "frame-0009.png.bak", "frame-last.png", "frame-0000.png", "a"]

type Digits = Int where 4 <= it <= 6
type Number = Int where 1 <= it <= 12

test "a leftover picture is left as it was" with scenarios {
  with_tool(() => {
    write_file("out/frame-0003.png", "old")
    expect run_command("-o out", input: "{top_row}{bottom_row}")
      == CommandResult { stdout: printed([one_plus]), stderr: leftover_warning("frame-0003.png") }

    expect checksums("out") == [0x2a70_fda8]
    expect saved_file(3) == "old".bytes
  })
}

test "pictures that a longer run left are kept, with a warning" with scenarios {
  with_tool(() => {
    for _ in 0..2 { expect run_command("in -o out --zoom 8").stderr == "" }
    expect run_command("-o out", input: "1,1") == CommandResult {
      stdout: printed([no_vortices]),
      stderr: leftover_warning("frame-0002.png"),
    }

    expect saved_file(2) is not none
  })
}

test "leftovers get a warning after a gap, or if their numbers are wider" with scenarios {
  (left, others) = each(("frame-0004.png", "after it"), ("frame-00001.png", "with as many digits"))
  with_tool(() => {
    expect run_command("in -o out --zoom 1").stderr == ""
    write_file("out/{left}", "")
    expect run_command("in -o out --zoom 1").stderr == leftover_warning(left, others)
  })
}

test "each leftover picture is warned of, and nothing else" (
  earlier: List<(Digits, Number)>,
  count: FrameCount,
) with scenarios {
  names = earlier.map(((digits, number)) => "frame-{number.zero_pad(digits)}.png")
  with_tool(() => {
    expect run_command("-o out --zoom 1", input: "0,0 0,0\n0,0 0,0").stderr == ""
    for name in names { write_file("out/{name}", "old") }
    for name in other_files { write_file("out/{name}", "old") }

    ran = run_command("-o out --zoom 1", input: "1,1 1,1\n1,1 1,1\n\n".repeat(count))
    expect ran.exit_code == 0

    // A warning names a leftover, and stands for the later ones whose names are as long.
    left = names.filter(name => read_file_bytes("out/{name}") == "old".bytes)
    firsts = left.filter(name => not left.any(other => other.size == name.size and other < name))
    named = ran.stderr.lines().map(line => "{line.words().get(2) else ""}")
    expect named.sorted() == Set.of(firsts).keys().sorted()
  })
}

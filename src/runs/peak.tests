// What --peak changes, and what it leaves alone.
import server/scenarios { CommandResult, run_command }
import ../band { channels }
import ../lettering { read_charges }
import ../main { with_tool }
import ./commands { expect_lines, no_vortices, one_plus, printed }
import ./frames { coarse_3p, mark_and_two_cores, multiple_vortices }
import ./pictures {
  legend_numbers, marks_in_plot, saved_file, saved_files, saved_pixels, saved_plot,
}

test "a --peak of twice the size halves the red, green and blue" with scenarios {
  input = "15000,0 15000,0\n15000,0 15000,0\n"
  with_tool(() => {
    expect_lines("", input, [no_vortices])
    full = saved_plot(1).flatten()
    expect_lines("--peak 30000", input, [no_vortices])
    expect saved_plot(1).flatten().map(color => channels(color).list())
      == full.map(color => channels(color).map(value => value.ceil_div(2)))
    expect legend_numbers(saved_pixels(1)) == ["30000", "6000", "15"]
  })
}

test "a --peak that's the input's largest size changes nothing" with scenarios {
  input = "18000,24000 18000,24000\n18000,24000 18000,24000\n\n"
    + "-5000,5000 5000,5000\n-5000,-5000 5000,-5000\n"
  stdout = printed([no_vortices, one_plus])
  with_tool(() => {
    expect run_command("-o out --peak 30000", input: input) == CommandResult { stdout }
    expect run_command("-o usual", input: input) == CommandResult { stdout }
    expect saved_files("out", 2) == saved_files("usual", 2)
  })
}

test "--peak changes no line, mark or core" with scenarios {
  (options, input) = (each("", "--cores"), each(mark_and_two_cores, multiple_vortices, coarse_3p))
  with_tool(() => {
    usual = run_command("-o out --zoom 24 {options}", input: input)
    drawn = (marks_in_plot(1), read_charges(saved_pixels(1)))
    for peak in [1, 4_294_967_295] {
      expect run_command("-o out --zoom 24 {options} --peak {peak}", input: input) == usual
      expect (marks_in_plot(1), read_charges(saved_pixels(1))) == drawn
    }
  })
}

test "the default noise floor goes by the input, and not by --peak" with scenarios {
  input = "30000,0 30000,0\n30000,0 30000,0\n\n-35,35 35,35\n-35,-35 35,-35\n\n"
    + "-21,21 21,21\n-21,-21 21,-21\n"
  (peak, step) = each(("60000", "12000"), ("50", "10"))
  with_tool(() => {
    expect_lines("--peak {peak}", input, [no_vortices, one_plus, no_vortices])
    expect legend_numbers(saved_pixels(3)) == [peak, step, "30"]
  })
}

test "a --peak that isn't a whole number from 1 to 4294967295 is refused" with scenarios {
  value = each("0", "4294967296", "4294967297", "-1", "1.5", "1e3", "many", "")
  with_tool(() => {
    ran = run_command("-o out --peak {value}", input: "0,0 0,0\n0,0 0,0\n")
    expect ran.exit_code == 2 and ran.stdout == "" and ran.stderr.contains("--peak")
    expect saved_file(1) is none
  })
}

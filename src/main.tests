// These tests run the real main on a simulated machine.
import crc { crc32 }
import server/scenarios { CommandResult, run_command }
import ./band { Color, black, channels }
import ./helpers { random_frame, vortices_of_each_cell }
import ./layout { margin }
import ./lettering { read_charges, read_label }
import ./runs/commands { expect_lines, has_folder, no_vortices, one_plus, printed, refusal }
import ./runs/frames { coarse_3p, mark_and_two_cores, multiple_vortices }
import ./runs/pictures {
  checksums, legend_numbers, mark_at, marks_in_plot, name_of, read_legend, saved_file, saved_files,
  saved_pixels, saved_plot,
}

// A vortex, and then a flat frame.
pub const two_frames = "-90,90 90,90\n-90,-90 90,-90\n\n40,0 40,0\n40,0 40,0\n"

// Runs a scene on a machine that has the tool, the program mv, and `two_frames` in the file in.
pub fn with_tool(scene: fn()) {
  scenarios.run(main, autostart: false, files: [("in", two_frames)], other_programs: mv, scene)
}

fn mv(_name: Str) -> u8 {
  [from, to] = Env.args() else return 2
  io.rename("{from}", "{to}") catch _ { return 1 }
  0
}

test "each frame of a file or of standard input gets a picture" with scenarios {
  source = each("in", "-", "")
  with_tool(() => {
    stdout = printed([one_plus, no_vortices])
    expect run_command("{source} -o a/b --zoom 8", input: two_frames) == CommandResult { stdout }
    expect saved_file(2, "a/b") is some(file) and file[1..4] == "PNG".bytes
  })
}

test "a file that can't be read or written is reported" with scenarios {
  with_tool(() => {
    expect run_command("x -o out") == refusal(2, "\"x\": no such file or folder")
    expect run_command("in -o in") == refusal(3, "\"in\": it isn't a folder")
  })
}

test "a wrong option is refused" with scenarios {
  options = each("", "-o out --zoom 0", "-o out --zoom 1025", "-o out --floor=-1")
  with_tool(() => { expect run_command("in {options}").exit_code == 2 })
}

test "--floor sets the noise floor" with scenarios {
  with_tool(() => {
    // The vortex's corners have a size of 127.3.
    expect run_command("in -o out --zoom 8 --floor 127").stdout.contains("1 vortex")
    expect run_command("in -o out --zoom 8 --floor 128").stdout.count(no_vortices) == 2
  })
}

// Its corners have a size of exactly 5.
const faint_vortex = "-3,4 3,4\n-3,-4 3,-4\n"

test "the default noise floor is a thousandth of the peak size of all the frames" with scenarios {
  (options, peak, is_marked) =
    each(("", "0,4999", true), ("", "3000,-4000", false), ("--floor 0", "3000,-4000", true))

  faint_index = each(0..3)
  var frames: List<Text> = ["0,0 0,0\n0,0 0,0\n", "0,0 0,0\n0,0 {peak}\n"]
  frames.insert(faint_index, faint_vortex)
  with_tool(() => {
    stdout = run_command("-o out --zoom 32 {options}", input: frames.join("\n")).stdout
    counts = if is_marked { one_plus } else { no_vortices }
    expect stdout.lines()[faint_index] == "{name_of(faint_index + 1)}: {counts}"
    expect (mark_at(saved_pixels(faint_index + 1), margin + 16, margin + 16) is not none)
      == is_marked
  })
}

test "every legend gives the run's peak size, contour step and noise floor" with scenarios {
  (options, peak, size, step, floor) = each(
    ("", "18000,-24000", "30000", "6000", "30"),
    ("--contours 2 --floor 789", "10,10", "14.142", "4.714", "789"),
    ("--contours 0", "0,-5999", "5999", "", "5"),
    ("--contours 255", "-2147483648,-2147483648", "3037000500", "11863283", "3037000"),
    ("--floor 4294967295", "0,0", "1", "0.2", "4294967295"),
  )

  with_tool(() => {
    expect run_command("-o out --zoom 1 {options}", input: "0,0 0,0\n\n0,0 {peak}").exit_code == 0
    for number in 1..=2 {
      rows = saved_pixels(number)
      expect legend_numbers(rows) == [size, step, floor]
      caption = read_label(rows, margin, rows.size - margin - layout.letter_height, count: 12)
      expect caption == "????? {number} ?? 2"  // FRAME 1 OF 2
    }
  })
}

test "a nodal line adds nothing to the count" with scenarios {
  straight_node = "1000,0 866,500 500,866 0,1000\n-1000,30 -851,-526 -526,-851 30,-1000\n"
  with_tool(() => {
    expect_lines("", coarse_3p, [one_plus])
    expect_lines("", straight_node, [no_vortices])
  })
}

const one_of_each = "2 vortices (1 counterclockwise, 1 clockwise)"

test "a side flips above 135 degrees, and not at exactly 135" with scenarios {
  with_tool(() => {
    expect_lines("", "-100,-100 100,0 -100,-100\n-100,0 -100,100 -100,0\n", [one_of_each])
    expect_lines("", "-100,-100 100,0 -100,-100\n-100,0 -100,99 -100,0\n", [no_vortices])
  })
}

test "a cell below the noise floor takes part in its chain" with scenarios {
  with_tool(() => {
    expect_lines("--floor 20", "-100,-100 100,0 -10,-10\n-100,0 -100,99 -10,0\n", [no_vortices])
  })
}

test "a zero sample links the cells around it" with scenarios {
  top = "-100,100 20,100 100,100 20,100 -100,100\n"
  with_tool(() => {
    expect_lines("", "{top}-100,-100 20,-100 0,0 20,-100 -100,-100\n", [no_vortices])
    expect_lines("", "{top}-100,-100 20,-100 100,-100 20,-100 -100,-100\n", [one_of_each])
  })
}

test "a chain that winds one way keeps its marks, whatever other frames hold" with scenarios {
  frames = "-100,100 20,100 100,100\n-100,-100 20,-100 100,-100\n\n"
    + "70,-10 -80,20 -30,10\n-70,0 90,10 -70,-50\n"
  with_tool(() => {
    expect_lines("", frames, [one_plus, "2 vortices (0 counterclockwise, 2 clockwise)"])
  })
}

test "the printed counts are those of the marks in the picture" with scenarios {
  frame = random_frame(9, 9, 1000, each(0..3))
  input = frame.samples.chunks(9).map(row => row.map(z => "{z.re},{z.im}").join(" ")).join("\n")
  with_tool(() => {
    stdout = run_command("-o out --zoom 64", input: input).stdout
    marks = marks_in_plot(1)
    minuses = marks.count(spin => spin is :clockwise)
    spins = "{marks.size - minuses} counterclockwise, {minuses} clockwise"
    expect stdout == printed(["{marks.size.with_noun("vortex", "vortices")} ({spins})"])
    expect marks.size < vortices_of_each_cell(frame).size
  })
}

test "a --peak of twice the size halves the red, green and blue" with scenarios {
  input = "15000,0 15000,0\n15000,0 15000,0\n"
  with_tool(() => {
    expect_lines("", input, [no_vortices])
    full = saved_plot(1).flatten()
    expect_lines("--peak 30000", input, [no_vortices])
    expect saved_plot(1).flatten().map(color => channels(color).list())
      == full.map(color => channels(color).map(value => value.ceil_div(2)))
    expect legend_numbers(saved_pixels(1)) == ["30000", "6000", "15"]
  })
}

test "a --peak that's the input's largest size changes nothing" with scenarios {
  input = "18000,24000 18000,24000\n18000,24000 18000,24000\n\n"
    + "-5000,5000 5000,5000\n-5000,-5000 5000,-5000\n"
  stdout = printed([no_vortices, one_plus])
  with_tool(() => {
    expect run_command("-o out --peak 30000", input: input) == CommandResult { stdout }
    expect run_command("-o usual", input: input) == CommandResult { stdout }
    expect saved_files("out", 2) == saved_files("usual", 2)
  })
}

test "the default noise floor goes by the input, and not by --peak" with scenarios {
  input = "30000,0 30000,0\n30000,0 30000,0\n\n-35,35 35,35\n-35,-35 35,-35\n\n"
    + "-21,21 21,21\n-21,-21 21,-21\n"
  (peak, step) = each(("60000", "12000"), ("50", "10"))
  with_tool(() => {
    expect_lines("--peak {peak}", input, [no_vortices, one_plus, no_vortices])
    expect legend_numbers(saved_pixels(3)) == [peak, step, "30"]
  })
}

test "the largest --peak is in the legend, and hides no core" with scenarios {
  input = "-100,100 0,100 100,100\n-100,0 0,0 100,0\n-100,-100 0,-100 100,-100\n"
  with_tool(() => {
    expect_lines("--peak 4294967295 --cores", input, ["1 core (+1), net charge +1"])
    expect legend_numbers(saved_pixels(1)) == ["4294967295", "858993459", "0"]
  })
}

test "the legend gives --peak even if every sample is zero" with scenarios {
  with_tool(() => {
    expect_lines("--peak 1000", "0,0 0,0\n0,0 0,0\n", [no_vortices])
    expect saved_plot(1).flatten().all(color => color == black)
    expect legend_numbers(saved_pixels(1)) == ["1000", "200", "0"]
  })
}

test "every legend has a plus after PEAK if any sample of the run is above it" with scenarios {
  (options, sample, is_exceeded) = each(
    ("--peak 4999", "3000,-4000", true),
    ("--peak 5000", "3000,-4000", false),
    ("--peak 5000", "5000,1", true),
    ("--peak 1", "0,0", false),
    ("", "3000,-4000", false),
  )

  with_tool(() => {
    input = "0,0 0,0\n\n0,0 {sample}"
    expect run_command("-o out --zoom 1 {options}", input: input).exit_code == 0
    for number in 1..=2 {
      last = read_legend(saved_pixels(number), layout.bar_labels_top, places: 1)
      expect (last == "+") == is_exceeded
    }
  })
}

test "a --peak that isn't a whole number from 1 to 4294967295 is refused" with scenarios {
  value = each("0", "4294967296", "4294967297", "-1", "1.5", "1e3", "many", "")
  with_tool(() => {
    ran = run_command("-o out --peak {value}", input: "0,0 0,0\n0,0 0,0\n")
    expect ran.exit_code == 2 and ran.stdout == "" and ran.stderr.contains("--peak")
    expect saved_file(1) is none
  })
}

test "--peak changes no line, mark or core" with scenarios {
  (options, input) = (each("", "--cores"), each(mark_and_two_cores, multiple_vortices, coarse_3p))
  with_tool(() => {
    usual = run_command("-o out --zoom 24 {options}", input: input)
    drawn = (marks_in_plot(1), read_charges(saved_pixels(1)))
    for peak in [1, 4_294_967_295] {
      expect run_command("-o out --zoom 24 {options} --peak {peak}", input: input) == usual
      expect (marks_in_plot(1), read_charges(saved_pixels(1))) == drawn
    }
  })
}

// The square around the wheel in a saved picture's legend.
fn saved_wheel(number: Int) -> List<List<Color>> {
  rows = saved_pixels(number)
  (x, y) = (layout.legend_left(rows) + layout.wheel_x, margin + layout.wheel_y)
  radius = layout.wheel_radius
  rows[y - radius..=y + radius].map(row => copy row[x - radius..=x + radius])
}

test "21 contours leave the wheel bare and stay in the plot, and 20 keep their rings"
    with scenarios {
  input = "-30000,30000 30000,30000\n-30000,-30000 30000,-30000\n"
  with_tool(() => {
    expect_lines("--contours 0", input, [one_plus])
    bare = saved_wheel(1)

    // Both checksums are from the time when every wheel had its rings.
    expect_lines("--contours 21", input, [one_plus])
    plot = saved_plot(1).flatten().flat_map(color => channels(color).list())
    expect crc32(0, plot) == 0xde6f_5d19
    expect legend_numbers(saved_pixels(1)) == ["42426", "1928", "42"]
    expect saved_wheel(1) == bare

    expect_lines("--contours 20", input, [one_plus])
    expect checksums("out") == [0x5fc5_b715]
  })
}

test "a plot of more than a billion pixels is refused, and no folder is made" with scenarios {
  input = "{"0,0 ".repeat(31)}0,0\n".repeat(32)
  with_tool(() => {
    expect run_command("-o out --zoom 1024", input: input)
      == refusal(2, "a plot would be 31745 by 31745 pixels, which is more than 1000000000")
    expect not has_folder("out")
  })
}

test "a cell that rounding can explain gets no mark, and one that it just can't does"
    with scenarios {
  input = "-100,0 100,1\n-100,-1 100,0\n\n-100,0 100,1\n-100,-1 101,0\n"
  with_tool(() => {
    expect_lines("", input, [no_vortices, one_plus])
    expect checksums("out") == [0xfa59_bc7e, 0xb11c_1dc6]
  })
}

// Which vortices are marked and counted, given the noise floor, rounding and chains.
import server/scenarios { run_command }
import ../helpers { random_frame, vortices_of_each_cell }
import ../layout { margin }
import ../main { with_tool }
import ./commands { expect_lines, no_vortices, one_plus, printed }
import ./frames { coarse_3p }
import ./pictures { checksums, mark_at, marks_in_plot, name_of, saved_pixels }

test "the printed counts are those of the marks in the picture" with scenarios {
  frame = random_frame(9, 9, 1000, each(0..3))
  input = frame.samples.chunks(9).map(row => row.map(z => "{z.re},{z.im}").join(" ")).join("\n")
  with_tool(() => {
    stdout = run_command("-o out --zoom 64", input: input).stdout
    marks = marks_in_plot(1)
    minuses = marks.count(spin => spin is :clockwise)
    spins = "{marks.size - minuses} counterclockwise, {minuses} clockwise"
    expect stdout == printed(["{marks.size.with_noun("vortex", "vortices")} ({spins})"])
    expect marks.size < vortices_of_each_cell(frame).size
  })
}

test "--floor sets the noise floor" with scenarios {
  with_tool(() => {
    // The vortex's corners have a size of 127.3.
    expect run_command("in -o out --zoom 8 --floor 127").stdout.contains("1 vortex")
    expect run_command("in -o out --zoom 8 --floor 128").stdout.count(no_vortices) == 2
  })
}

// Its corners have a size of exactly 5.
const faint_vortex = "-3,4 3,4\n-3,-4 3,-4\n"

test "the default noise floor is a thousandth of the largest size in all the frames"
    with scenarios {
  (options, peak, is_marked) =
    each(("", "0,4999", true), ("", "3000,-4000", false), ("--floor 0", "3000,-4000", true))

  faint_index = each(0..3)
  var frames: List<Text> = ["0,0 0,0\n0,0 0,0\n", "0,0 0,0\n0,0 {peak}\n"]
  frames.insert(faint_index, faint_vortex)
  with_tool(() => {
    stdout = run_command("-o out --zoom 32 {options}", input: frames.join("\n")).stdout
    counts = if is_marked { one_plus } else { no_vortices }
    expect stdout.lines()[faint_index] == "{name_of(faint_index + 1)}: {counts}"
    expect (mark_at(saved_pixels(faint_index + 1), margin + 16, margin + 16) is not none)
      == is_marked
  })
}

test "a cell that rounding can explain gets no mark, and one that it just can't does"
    with scenarios {
  input = "-100,0 100,1\n-100,-1 100,0\n\n-100,0 100,1\n-100,-1 101,0\n"
  with_tool(() => {
    expect_lines("", input, [no_vortices, one_plus])
    expect checksums("out") == [0xfa59_bc7e, 0xb11c_1dc6]
  })
}

test "a nodal line adds nothing to the count" with scenarios {
  straight_node = "1000,0 866,500 500,866 0,1000\n-1000,30 -851,-526 -526,-851 30,-1000\n"
  with_tool(() => {
    expect_lines("", coarse_3p, [one_plus])
    expect_lines("", straight_node, [no_vortices])
  })
}

const one_of_each = "2 vortices (1 counterclockwise, 1 clockwise)"

test "a side flips above 135 degrees, and not at exactly 135" with scenarios {
  with_tool(() => {
    expect_lines("", "-100,-100 100,0 -100,-100\n-100,0 -100,100 -100,0\n", [one_of_each])
    expect_lines("", "-100,-100 100,0 -100,-100\n-100,0 -100,99 -100,0\n", [no_vortices])
  })
}

test "a cell below the noise floor takes part in its chain" with scenarios {
  with_tool(() => {
    expect_lines("--floor 20", "-100,-100 100,0 -10,-10\n-100,0 -100,99 -10,0\n", [no_vortices])
  })
}

test "a zero sample links the cells around it" with scenarios {
  top = "-100,100 20,100 100,100 20,100 -100,100\n"
  with_tool(() => {
    expect_lines("", "{top}-100,-100 20,-100 0,0 20,-100 -100,-100\n", [no_vortices])
    expect_lines("", "{top}-100,-100 20,-100 100,-100 20,-100 -100,-100\n", [one_of_each])
  })
}

test "a chain that winds one way keeps its marks, whatever other frames hold" with scenarios {
  frames = "-100,100 20,100 100,100\n-100,-100 20,-100 100,-100\n\n"
    + "70,-10 -80,20 -30,10\n-70,0 90,10 -70,-50\n"
  with_tool(() => {
    expect_lines("", frames, [one_plus, "2 vortices (0 counterclockwise, 2 clockwise)"])
  })
}

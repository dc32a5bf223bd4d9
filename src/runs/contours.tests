// Where contours are drawn in a plot.
import server/scenarios { CommandResult, run_command }
import ../layout { margin }
import ../main { with_tool }
import ./commands { expect_lines, no_vortices, one_plus, printed }
import ./pictures { checksums, legend_numbers, plot_width, saved_pixels, saved_plot }

// For each frame, the columns of its plot that a contour passes through.
fn contour_columns(input: Str, frame_count: Int) -> List<List<Int>> {
  expect run_command("-o out --zoom 64 --contours 0", input: input).exit_code == 0
  bare = List.filled_by(frame_count, index => saved_pixels(index + 1))
  stdout = printed(List.filled(frame_count, no_vortices))
  expect run_command("-o out --zoom 64", input: input) == CommandResult { stdout }

  List.filled_by(frame_count, index => {
    var columns = Set<Int>()
    for y, row in saved_pixels(index + 1) {
      for x in 0..plot_width(bare[index]) {
        if row[margin + x] != bare[index][y][margin + x] { columns.add(x) }
      }
    }

    columns.keys().sorted()
  })
}

test "the plot's contours are at multiples of the legend's step, in every frame" with scenarios {
  // In the first frame the size rises over 60 pixels to half of the peak. If that's small, the
  // 2 units that each level is raised by put part of its line in the next pixel.
  (options, peak, step, lines) = each(
    ("", 1_200_000, "240000", [24, 48].list()),
    ("--contours 5", 1_200_000, "200000", [20, 40]),
    ("", 1200, "240", [24, 25, 48, 49]),
    ("--contours 5", 1200, "200", [20, 21, 40, 41]),
  )

  input = "0,0 {peak / 2},0\n\n0,0 0,{peak}\n"
  with_tool(() => {
    expect run_command("-o out --zoom 60 --contours 0", input: input).exit_code == 0
    bare = saved_pixels(1)[margin]
    expect run_command("-o out --zoom 60 {options}", input: input).exit_code == 0
    rows = saved_pixels(1)
    expect legend_numbers(rows)[1] == step
    expect List.filled_by(61, x => x).filter(x => rows[margin][margin + x] != bare[margin + x])
      == lines
  })
}

test "contours are evenly spaced up to --peak, and raised to suit it" with scenarios {
  // The size rises over 90 pixels to 30000. Raising a level puts part of its line in the next
  // pixel.
  (peak, lines) =
    each((60_000, [30, 31, 60, 61].list()), (12_000, [6, 7, 12, 13, 18, 19, 24, 25, 30, 31]))
  with_tool(() => {
    expect_lines("--peak {peak} --contours 0 --zoom 90", "0,0 30000,0\n", [no_vortices])
    bare = saved_plot(1, 91)[0]
    expect_lines("--peak {peak} --contours 5 --zoom 90", "0,0 30000,0\n", [no_vortices])
    lined = saved_plot(1, 91)[0]
    expect List.filled_by(91, x => x).filter(x => lined[x] != bare[x]) == lines
  })
}

test "a plane wave that's a fifth of the peak size gets no contours" with scenarios {
  // The second frame is 6000 exp(ix), rounded, with 0.25 between samples.
  input = "30000,0 0,0 0,0 0,0 0,0\n\n6000,0 5813,1484 5265,2877 4390,4090 3242,5049\n"
  zoom = each(1, 8)
  with_tool(() => {
    expect run_command("-o out --zoom {zoom} --contours 0", input: input).exit_code == 0
    bare = saved_plot(2, 4 * zoom + 1)[0]
    expect run_command("-o out --zoom {zoom}", input: input).exit_code == 0
    expect saved_plot(2, 4 * zoom + 1)[0] == bare
  })
}

test "a wave that has tunnelled through a barrier gets no contours" with scenarios {
  // The second frame is 18600 exp(2πin/10), rounded. Between samples it dips under 18000.
  input = "{"30000,0 ".repeat(11)}\n\n"
    + "18600,0 15048,10933 5748,17690 -5748,17690 -15048,10933 -18600,0 "
    + "-15048,-10933 -5748,-17690 5748,-17690 15048,-10933 18600,0\n"
  with_tool(() => { expect contour_columns(input, 2) == [[], []] })
}

test "a diagonal wave at six samples a wavelength gets no contours" with scenarios {
  wave = """
    12500,0 6250,10825 -6250,10825 -12500,0
    6250,10825 -6250,10825 -12500,0 -6250,-10825
    -6250,10825 -12500,0 -6250,-10825 6250,-10825
    -12500,0 -6250,-10825 6250,-10825 12500,0
    """
  input = "30000,0 30000,0 30000,0 30000,0\n".repeat(4) + "\n{wave}\n"
  with_tool(() => { expect contour_columns(input, 2) == [[], []] })
}

test "in a calm cell, a contour is where the samples' own sizes put it" with scenarios {
  // The size falls from 20000 to 15000, and passes 18002 two fifths of the way along.
  input = "30000,0 30000,0\n\n20000,0 9000,12000\n"
  with_tool(() => { expect contour_columns(input, 2) == [[], [25, 26]] })
}

test "a cell is calm below 90 degrees, and not at exactly 90" with scenarios {
  with_tool(() => {
    expect contour_columns("30000,0 0,30000\n", 1) == [[15, 16, 48, 49]]
    expect contour_columns("30000,0 1,30000\n", 1) == [[]]
  })
}

test "a node between two samples keeps its eight contours" with scenarios {
  with_tool(() => {
    expect contour_columns("30000,0 -30000,0\n", 1)
      == [[6, 7, 12, 13, 19, 20, 25, 26, 38, 39, 44, 45, 51, 52, 57, 58]]
  })
}

test "a vortex in a single cell keeps its picture, with its rings" with scenarios {
  with_tool(() => {
    cell = "-5000,5000 5000,5000\n-5000,-5000 5000,-5000\n"
    expect_lines("--zoom 64", cell, [one_plus])
    expect checksums("out") == [0x5889_0466]
  })
}

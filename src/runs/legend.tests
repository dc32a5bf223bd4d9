// What the legend says of a run.
import crc { crc32 }
import server/scenarios { run_command }
import ../band { Color, black, channels }
import ../layout { margin }
import ../lettering { read_label }
import ../main { with_tool }
import ./commands { expect_lines, no_vortices, one_plus }
import ./pictures { checksums, legend_numbers, read_legend, saved_pixels, saved_plot }

test "every legend gives the run's peak size, contour step and noise floor" with scenarios {
  (options, peak, size, step, floor) = each(
    ("", "18000,-24000", "30000", "6000", "30"),
    ("--contours 2 --floor 789", "10,10", "14.142", "4.714", "789"),
    ("--contours 0", "0,-5999", "5999", "", "5"),
    ("--contours 255", "-2147483648,-2147483648", "3037000500", "11863283", "3037000"),
    ("--floor 4294967295", "0,0", "1", "0.2", "4294967295"),
  )

  with_tool(() => {
    expect run_command("-o out --zoom 1 {options}", input: "0,0 0,0\n\n0,0 {peak}").exit_code == 0
    for number in 1..=2 {
      rows = saved_pixels(number)
      expect legend_numbers(rows) == [size, step, floor]
      caption = read_label(rows, margin, rows.size - margin - layout.letter_height, count: 12)
      expect caption == "????? {number} ?? 2"  // FRAME 1 OF 2
    }
  })
}

test "the largest --peak is in the legend, and hides no core" with scenarios {
  input = "-100,100 0,100 100,100\n-100,0 0,0 100,0\n-100,-100 0,-100 100,-100\n"
  with_tool(() => {
    expect_lines("--peak 4294967295 --cores", input, ["1 core (+1), net charge +1"])
    expect legend_numbers(saved_pixels(1)) == ["4294967295", "858993459", "0"]
  })
}

test "the legend gives --peak even if every sample is zero" with scenarios {
  with_tool(() => {
    expect_lines("--peak 1000", "0,0 0,0\n0,0 0,0\n", [no_vortices])
    expect saved_plot(1).flatten().all(color => color == black)
    expect legend_numbers(saved_pixels(1)) == ["1000", "200", "0"]
  })
}

test "every legend has a plus after PEAK if any sample of the run is above it" with scenarios {
  (options, sample, is_exceeded) = each(
    ("--peak 4999", "3000,-4000", true),
    ("--peak 5000", "3000,-4000", false),
    ("--peak 5000", "5000,1", true),
    ("--peak 1", "0,0", false),
    ("", "3000,-4000", false),
  )

  with_tool(() => {
    input = "0,0 0,0\n\n0,0 {sample}"
    expect run_command("-o out --zoom 1 {options}", input: input).exit_code == 0
    for number in 1..=2 {
      last = read_legend(saved_pixels(number), layout.bar_labels_top, places: 1)
      expect (last == "+") == is_exceeded
    }
  })
}

// The square around the wheel in a saved picture's legend.
fn saved_wheel(number: Int) -> List<List<Color>> {
  rows = saved_pixels(number)
  (x, y) = (layout.legend_left(rows) + layout.wheel_x, margin + layout.wheel_y)
  radius = layout.wheel_radius
  rows[y - radius..=y + radius].map(row => copy row[x - radius..=x + radius])
}

test "21 contours leave the wheel bare and stay in the plot, and 20 keep their rings"
    with scenarios {
  input = "-30000,30000 30000,30000\n-30000,-30000 30000,-30000\n"
  with_tool(() => {
    expect_lines("--contours 0", input, [one_plus])
    bare = saved_wheel(1)

    // Both checksums are from the time when every wheel had its rings.
    expect_lines("--contours 21", input, [one_plus])
    plot = saved_plot(1).flatten().flat_map(color => channels(color).list())
    expect crc32(0, plot) == 0xde6f_5d19
    expect legend_numbers(saved_pixels(1)) == ["42426", "1928", "42"]
    expect saved_wheel(1) == bare

    expect_lines("--contours 20", input, [one_plus])
    expect checksums("out") == [0x5fc5_b715]
  })
}

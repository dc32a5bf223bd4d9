// The cores that --cores shows, and the marks that stay.
import server/scenarios { run_command }
import ../layout { core_color, margin }
import ../main { with_tool }
import ./commands { expect_lines, no_vortices }
import ./frames { mark_and_two_cores, multiple_vortices }
import ./pictures { checksums, marks_in_plot, saved_pixels }

// The cells of a saved picture that are inside an odd number of outlines, as rows of # and dots.
fn outlined_cells(number: Int, columns: Int, rows: Int) -> Text {
  (pixels, zoom) = (saved_pixels(number), (layout.default_plot_side - 1) / max(columns, rows))
  var map = List<Text>()
  for row in 0..rows {
    var line = "", is_inside = false
    for column in 0..columns {
      if pixels[margin + row * zoom + zoom / 4][margin + column * zoom] == core_color {
        is_inside = not is_inside
      }

      line.add(if is_inside { "#" } else { "." })
    }

    map.push(line)
  }

  map.join(" ")
}

const zero_on_a_sample = """
  -100,100 0,100 100,100
  -100,0 0,0 100,0
  -100,-100 0,-100 100,-100

  -100,-100 0,-100 100,-100
  -100,0 0,0 100,0
  -100,100 0,100 100,100

  100,0 100,0 100,0
  100,0 100,0 100,0
  100,0 100,0 100,0
  """

test "with --cores, a zero on a sample gets its charge" with scenarios {
  with_tool(() => {
    expect_lines("--cores", zero_on_a_sample, [
      "1 core (+1), net charge +1",
      "1 core (-1), net charge -1",
      "no vortices, net charge 0",
    ])
    for at, cells in ["## ##", "## ##", ".. .."] { expect outlined_cells(at + 1, 2, 2) == cells }
  })
}

test "without --cores, a zero on a sample gets no mark and no outline" with scenarios {
  with_tool(() => {
    expect_lines("", zero_on_a_sample, [no_vortices; 3])
    expect not saved_pixels(1).any(row => row.has(core_color))
  })
}

test "a double or triple vortex is one core, and a single one keeps its mark" with scenarios {
  with_tool(() => {
    expect_lines("--cores", multiple_vortices, [
      "1 core (+2), net charge +2",
      "1 core (+3), net charge +3",
      "1 core (+2), net charge +2",
      "1 vortex (1 counterclockwise, 0 clockwise), net charge +1",
    ])
    expect outlined_cells(2, 5, 5) == "..#.. ..#.. ##### ..#.. ..#.."
    expect marks_in_plot(2).is_empty() and marks_in_plot(4) == [:counterclockwise]
  })
}

const right_angle_on_the_edge = """
  -100,100 0,100 0,100
  -100,0 0,0 100,0
  -100,-100 0,-100 100,-100

  -100,100 0,100 1,100
  -100,0 0,0 100,0
  -100,-100 0,-100 100,-100
  """

test "a side of exactly 90 degrees on the edge leaves a core open" with scenarios {
  with_tool(() => {
    expect_lines("--cores", right_angle_on_the_edge, [
      "no vortices, net charge 0",
      "1 core (+1), net charge +1",
    ])
  })
}

const near_the_floor = """
  -100,100 0,100 100,100
  -100,0 3,4 100,0
  -100,-100 0,-100 100,-100

  -100,100 0,100 100,100
  -100,0 3,5 100,0
  -100,-100 0,-100 100,-100

  -100,100 0,100 100,100
  -100,0 3,4 5,0
  -100,-100 0,-100 100,-100
  """

test "a sample at the noise floor has no clear side" with scenarios {
  with_tool(() => {
    expect_lines("--cores --floor 5", near_the_floor, [
      "1 core (+1), net charge +1",
      "1 vortex (1 counterclockwise, 0 clockwise), net charge +1",
      "no vortices, net charge 0",
    ])
  })
}

const ring_nodes = """
  11000,-11000 6150,-8200 3100,-6200 1250,-5000 0,-4600 -1250,-5000 -3100,-6200 -6150,-8200 -11000,-11000
  8200,-6150 4050,-4050 1700,-2550 550,-1650 0,-1350 -550,-1650 -1700,-2550 -4050,-4050 -8200,-6150
  6200,-3100 2550,-1700 700,-700 50,-100 0,100 -50,-100 -700,-700 -2550,-1700 -6200,-3100
  5000,-1250 1650,-550 100,-50 -250,250 0,350 250,250 -100,-50 -1650,-550 -5000,-1250
  4600,0 1350,0 -100,0 -350,0 0,0 350,0 100,0 -1350,0 -4600,0
  5000,1250 1650,550 100,50 -250,-250 0,-350 250,-250 -100,50 -1650,550 -5000,1250
  6200,3100 2550,1700 700,700 50,100 0,-100 -50,100 -700,700 -2550,1700 -6200,3100
  8200,6150 4050,4050 1700,2550 550,1650 0,1350 -550,1650 -1700,2550 -4050,4050 -8200,6150
  11000,11000 6150,8200 3100,6200 1250,5000 0,4600 -1250,5000 -3100,6200 -6150,8200 -11000,11000

  -8250,-11000 -6150,-8200 -4650,-6200 -3750,-5000 -3450,-4600 -3750,-5000 -4650,-6200 -6150,-8200 -8250,-11000
  -6150,-8200 -4050,-5400 -2550,-3400 -1650,-2200 -1350,-1800 -1650,-2200 -2550,-3400 -4050,-5400 -6150,-8200
  -4650,-6200 -2550,-3400 -1050,-1400 -150,-200 150,200 -150,-200 -1050,-1400 -2550,-3400 -4650,-6200
  -3750,-5000 -1650,-2200 -150,-200 750,1000 1050,1400 750,1000 -150,-200 -1650,-2200 -3750,-5000
  -3450,-4600 -1350,-1800 150,200 1050,1400 1350,1800 1050,1400 150,200 -1350,-1800 -3450,-4600
  -3750,-5000 -1650,-2200 -150,-200 750,1000 1050,1400 750,1000 -150,-200 -1650,-2200 -3750,-5000
  -4650,-6200 -2550,-3400 -1050,-1400 -150,-200 150,200 -150,-200 -1050,-1400 -2550,-3400 -4650,-6200
  -6150,-8200 -4050,-5400 -2550,-3400 -1650,-2200 -1350,-1800 -1650,-2200 -2550,-3400 -4050,-5400 -6150,-8200
  -8250,-11000 -6150,-8200 -4650,-6200 -3750,-5000 -3450,-4600 -3750,-5000 -4650,-6200 -6150,-8200 -8250,-11000
  """

test "a ring-shaped node isn't shown, whatever it surrounds" with scenarios {
  with_tool(() => {
    expect_lines("--cores", ring_nodes, ["1 core (+1), net charge +1", "no vortices, net charge 0"])
    (none_in_row, middle) = ("........ ".repeat(3), "...##... ...##... ")
    expect "{outlined_cells(1, 8, 8)} " == none_in_row + middle + none_in_row
    expect not outlined_cells(2, 8, 8).contains("#")
  })
}

const marks_that_stay = """
  780,-387 390,-357 200,-327 210,-297 420,-267 830,-237
  550,-197 160,-167 -30,-137 -20,-107 190,-77 600,-47
  520,-7 130,23 -60,53 -50,83 160,113 570,143
  690,183 300,213 110,243 120,273 330,303 740,333

  640,-320 280,-260 120,-200 160,-140 400,-80 840,-20
  480,-180 120,-120 -40,-60 0,0 240,60 680,120
  520,-40 160,20 0,80 40,140 280,200 720,260
  760,100 400,160 240,220 280,280 520,340 960,400

  -20,-160 80,-160 180,-160 280,-160 380,-160 480,-160
  -20,-60 80,-60 180,-60 280,-60 380,-60 480,-60
  -20,40 80,40 180,40 280,40 380,40 480,40
  -20,140 80,140 180,140 280,140 380,140 480,140
  """

test "marks stay if they add up to a charge of 0, or their core is open" with scenarios {
  with_tool(() => {
    expect_lines("--cores", marks_that_stay, [
      "2 vortices (1 counterclockwise, 1 clockwise), net charge 0",
      "no vortices, net charge 0",
      "1 vortex (0 counterclockwise, 1 clockwise), net charge -1",
    ])
  })
}

test "the line has the marks, the cores in order and the net charge" with scenarios {
  with_tool(() => {
    expect_lines("--cores", mark_and_two_cores, [
      "1 vortex (1 counterclockwise, 0 clockwise), 2 cores (-1, +2), net charge +2",
    ])
    expect marks_in_plot(1) == [:counterclockwise]
  })
}

test "with --cores, a strip or a single sample has nothing to count" with scenarios {
  input = each("9,0 0,0 -9,0", "9,0\n0,0\n-9,0", "0,0")
  with_tool(() => {
    expect_lines("--cores", input, ["no vortices, net charge 0"])
  })
}

test "a column whose phase turns past a zero has no core" with scenarios {
  with_tool(() => {
    expect_lines("--cores", "9,0\n0,9\n0,0\n-9,0\n0,-9\n", ["no vortices, net charge 0"])
    expect checksums("out") == [0x733e_866d]
  })
}

test "--cores takes no value, so a file can follow it" with scenarios {
  with_tool(() => {
    expect run_command("-o out --zoom 8 --cores in").stdout.contains("net charge +1")
    expect run_command("in -o out --cores=2").exit_code == 2
  })
}

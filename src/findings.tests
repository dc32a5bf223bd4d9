import random
import ./helpers { frame_by, pitted_frame, steps_around, turns_by_angles }

fn shown_cores(frame: Frame, floor: NoiseFloor) -> List<Core> {
  Findings.of(frame, floor, true).cores else panic("cores were asked for")
}

test "two marks in one core give way to its charge, though they add up to it" {
  // This is (z - a)(z - b), with a zero in each of two cells. One is close to their shared side.
  frame = frame_by(9, 8, (column, row) => {
    (x, y) = (10 * column - 40, 35 - 10 * row)
    ((x + 1) * (x - 8) - y * y, (2 * x - 7) * y)
  })

  expect Findings.of(frame, 0, false).vortices.size == 2
  expect Findings.of(frame, 0, true).vortices.is_empty()
  expect shown_cores(frame, 0).map(shown => shown.charge) == [2]
}

// What README.md says becomes of a core that isn't open.
type Fate = marks_stay | shown | hidden

fn plain_fate(found: Core, marks: [Vortex]) -> Fate {
  charge = found.charge
  inside = marks.filter(mark => found.cells.has(mark.position))
  total = inside.size - 2 * inside.count(mark => mark.spin is :clockwise)
  if [-1, 0, 1].has(charge) and total == charge { return :marks_stay }
  if charge == 0 { :hidden } else { :shown }
}

test "each core keeps its marks, or is shown or hidden, as the plain version says" {
  var fates_of_marks = Set<Fate>()
  for seed in 0..400 {
    (frame, floor) = (pitted_frame(16, 14, [3, 1000][seed % 2], seed), u32(seed % 3))
    marks = vortex.find_all(frame, floor)
    var staying = copy marks, shown = List<Core>()
    for found in core.find_closed(frame, floor) {
      fate = plain_fate(found, marks)
      if marks.any(mark => found.cells.has(mark.position)) { fates_of_marks.add(fate) }
      if fate is :shown | :hidden { staying.retain(mark => not found.cells.has(mark.position)) }
      if fate is :shown { shown.push(found) }
    }

    expect Findings.of(frame, floor, true) == Findings { vortices: staying, cores: shown }
  }

  expect fates_of_marks.size == Fate.all.size
}

// A random rectangle of cells, grown until its border is clear or is on the frame's edge.
fn random_area(frame: Frame, edit rng: random.Rng) -> Set<Position> {
  (left, top) = (rng.below(frame.columns - 1), rng.below(frame.rows - 1))
  (width, height) = (1 + rng.below(frame.columns - 1 - left), 1 + rng.below(frame.rows - 1 - top))
  var pending = List.filled_by(width * height, at => Position {
    column: left + at % width,
    row: top + at / width,
  })

  var area = Set<Position>()
  while pending.pop() is some(at) {
    if not is_cell(frame, at) or not area.add(at) { continue }
    for (beyond, step) in steps_around(frame, 0, at) {
      if step is none { pending.push(beyond) }
    }
  }

  area
}

test "inside a loop of clear sides, the marks and the shown charges add up to its turns" {
  var rng = random.new(1), winding_loops = 0
  for seed in 0..200 {
    frame = pitted_frame(20, 18, [3, 1000][seed % 2], seed)
    (marks, shown) = (Findings.of(frame, 0, true).vortices, shown_cores(frame, 0))
    for _ in 0..10 {
      area = random_area(frame, edit rng)
      turns = turns_by_angles(frame, 0, area) else continue
      if turns != 0 { winding_loops += 1 }
      expect turns
        == marks.filter(mark => area.has(mark.position)).sum(mark => mark.charge())
          + shown.filter(one => area.has(one.cells[0])).sum(one => one.charge)
    }
  }

  expect winding_loops > 200
}

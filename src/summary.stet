// Words what a frame's printed line says of its marks and cores.
import ./core { Core }
import ./findings { Findings, signed }
import ./vortex { Vortex }

pub fn describe(found: Findings) -> Text {
  spec pluses = found.vortices.count(mark => mark.spin == :counterclockwise)
  spec minuses = found.vortices.count(mark => mark.spin == :clockwise)
  claim if found.cores is none { result == mark_summary(found.vortices) }
  claim if found.cores is some(shown) {
    total = signed(pluses - minuses + shown.sum(one => one.charge))
    result == match (pluses + minuses, shown.size) {
      (0, 0) => "no vortices, net charge {total}"
      (0, _) => "{core_summary(shown)}, net charge {total}"
      (_, 0) => "{mark_summary(found.vortices)}, net charge {total}"
      else => "{mark_summary(found.vortices)}, {core_summary(shown)}, net charge {total}"
    }
  }

  marks = mark_summary(found.vortices)
  cores = found.cores else return marks

  net = signed(found.vortices.sum(mark => mark.charge()) + cores.sum(shown => shown.charge))
  if cores.is_empty() { return "{marks}, net charge {net}" }
  if found.vortices.is_empty() { return "{core_summary(cores)}, net charge {net}" }
  "{marks}, {core_summary(cores)}, net charge {net}"
}

fn mark_summary(vortices: [Vortex]) -> Text {
  spec pluses = vortices.count(found => found.spin == :counterclockwise)
  spec minuses = vortices.count(found => found.spin == :clockwise)
  claim result == match pluses + minuses {
    0 => "no vortices"
    1 => "1 vortex ({pluses} counterclockwise, {minuses} clockwise)"
    else => "{pluses + minuses} vortices ({pluses} counterclockwise, {minuses} clockwise)"
  }

  if vortices.is_empty() { return "no vortices" }

  clockwise = vortices.count(found => found.spin is :clockwise)
  noun = if vortices.size == 1 { "vortex" } else { "vortices" }
  "{vortices.size} {noun} ({vortices.size - clockwise} counterclockwise, {clockwise} clockwise)"
}

fn core_summary(cores: [Core]) -> Text {
  noun = if cores.size == 1 { "core" } else { "cores" }
  "{cores.size} {noun} ({cores.map(shown => signed(shown.charge)).join(", ")})"
}

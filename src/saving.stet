// Saves a run's pictures in their folder, and warns of any that an earlier run left there.
import io
import ./findings { Findings }
import ./folder_lock
import ./naming { is_leftover, picture_name }
import ./series { Series }
import ./summary

// Adds a line for each picture that it saves, even if a later one fails.
pub fn save_pictures(series: Series, folder: Path, edit lines: List<Text>) {
  proved require lines.is_empty()
  claim if succeeds {
    lines.size == series.frames.size == io.save.calls.size and io.save never failed
  } else {
    lines.size == saved_count()
  }

  claim every index, line in lines {
    index < series.frames.size and line.bytes == line_of(series, index)
  }

  claim before io.save(_, contents, _) {
    last Series.picture(_, index) returned picture
      and index == io.save.calls.size
      and contents == picture.png_file
      and io.save never failed
  }

  count = series.frames.size
  io.make_folders(folder)
  lock = folder_lock.acquire(folder)
  for index in 0..count {
    invariant lines.size == index, io.save.calls.size == index, io.save never failed

    name = picture_name(index, count)
    picture = series.picture(index)
    folder_lock.confirm(folder, lock)
    io.save("{folder}/{name}", picture.png_file, durable: false)  // It can be painted again.
    lines.push("{name}: {summary.describe(picture.findings)}")
  }
}

// An earlier run's pictures would pass for part of this series, but have another scale.
pub fn warn_of_leftovers(folder: Path, count: Int) {
  names = io.list_names(folder) catch error {
    Log.line("wavecolor: warning: can't look for an earlier run's pictures: {error}")
    return
  }

  // Only names of one length sort by their numbers, so each length gets its own warning.
  for size, group in names.filter(name => is_leftover(name, count)).group_by(name => name.size) {
    others: LogLine = if size == picture_name(0, count).size {
      "after it"
    } else {
      "with as many digits"
    }

    Log.line("wavecolor: warning: {group[0]} and any {others} are left from an earlier run")
  }
}

// The rest defines the lines and the saves for the claims.

// A frame's line tells the marks and cores that its picture shows.
pub spec fn line_of(series: Series, index: Int) -> [u8] {
  require 0 <= index < series.frames.size

  found = Findings.of(series.frames[index], series.floor, series.wants_cores)
  "{picture_name(index, series.frames.size)}: {summary.describe(found)}".bytes
}

// No save follows one that has failed.
pub spec fn saved_count() -> Int {
  io.save.calls.size - if io.save failed _ { 1 } else { 0 }
}

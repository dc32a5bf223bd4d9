// The command itself. Only this module touches files and streams.
import cli
import file_details
import io
import system
import ./contour
import ./findings { Findings }
import ./input
import ./interpolation { Zoom }
import ./naming { is_leftover, picture_name }
import ./scale { PeakSize, Scale }
import ./series { Choices, Series }
import ./summary
import ./vortex { NoiseFloor }
import ./wave { Frame }

// Paints wave functions, with phase as hue and probability as brightness.
data Options {
  file: cli.FileOrDash?,        // rows of samples such as 12,-7, with a blank line between frames
  out: cli.File,                // the folder for frame-0001.png and the rest
  zoom: Zoom?,                  // pixels between samples (default: enough to fill about 640)
  contours: contour.Count = 4,  // how many sizes get a contour
  peak: PeakSize?,              // the size that gets full brightness (default: the largest size)
  floor: NoiseFloor?,           // the noise floor, as a size (default: a thousandth of the largest)
  cores: Bool,                  // outline each dark core, and measure the charge around it
}

Options is cli.Cli { file as "FILE", out as "-o --out FOLDER" }

const bad_input: u8 = 1
const cannot_start: u8 = 2
const cannot_save: u8 = 3
const cannot_print: u8 = 4

// A print can wait forever for its reader, or end the command if there's none. So no picture,
// warning or error comes after one, except to say that the lines were lost.
claim before io.save(_, _, _) { not Console.print called and not io.write_stdout called }

claim before Log.line(_) {
  (not Console.print called and not io.write_stdout called) or Stdout.flush returned :failed(_)
}

claim never uses Stdout except [Console.print, Stdout.flush, io.write_stdout, cli.read, cli.report]

// A run asks for the folder's lock before it saves, and saves nothing if another run has it.
claim before io.save(_, _, _) {
  (io.Folder.lock called or io.Folder.open_to_edit failed)
    and every io.Folder.lock failed error { error.reason is not :busy }
}

fn read_frames(path: Path?) -> List<Frame> {
  claim if succeeds { result.size > 0 and wave.have_one_size(result) }

  var parser = input.Parser()
  io.reader_or_stdin(path).each_line(line => parser.add_line(line))
  inner_comment = parser.inner_comment
  frames = parser.finish()

  // It may have been meant to part two frames.
  if inner_comment is some(line) {
    Log.line(
      "wavecolor: warning: line {line}: this comment is inside a frame; only a blank line ends a frame"
    )
  }

  frames
}

// A frame's line tells the marks and cores that its picture shows.
spec fn line_of(series: Series, index: Int) -> [u8] {
  require 0 <= index < series.frames.size

  found = Findings.of(series.frames[index], series.floor, series.wants_cores)
  "{picture_name(index, series.frames.size)}: {summary.describe(found)}".bytes
}

table FolderProblem | message: Str {
  in_use            | "the folder is in use by another run"
  replaced          | "the folder was replaced while this run was saving"
}

// Keeps other runs out until the result is dropped, or this one ends. It's none if the folder can't
// be locked, which is no reason not to save there.
fn lock_folder(folder: Path) -> io.Lock? {
  // `io.lock` would need a slash after the path, and then fails for one such as `out/.`.
  io.Folder.open_to_edit(folder).lock(0s) catch error {
    if error.reason is :busy { fail FolderProblem.in_use }
    return none
  }
}

// A save goes by the path, so if that now leads to another folder, the lock doesn't cover it. If it
// leads nowhere, the save says why.
fn is_replaced(folder: Path, lock: io.Lock) -> Bool {
  locked = file_details.metadata_of(lock.file) catch _ { return false }
  found = file_details.metadata(folder, follow: true) catch _ { return false }
  found is some(other) and not other.is_same_file(locked)
}

// No save follows one that has failed.
spec fn saved_count() -> Int {
  io.save.calls.size - if io.save failed _ { 1 } else { 0 }
}

// Adds a line for each picture that it saves, even if a later one fails.
fn save_pictures(series: Series, folder: Path, edit lines: List<Text>) {
  proved require lines.is_empty()
  claim if succeeds {
    lines.size == series.frames.size == io.save.calls.size and io.save never failed
  } else {
    lines.size == saved_count()
  }

  claim every index, line in lines {
    index < series.frames.size and line.bytes == line_of(series, index)
  }

  claim before io.save(_, contents, _) {
    last Series.picture(_, index) returned picture
      and index == io.save.calls.size
      and contents == picture.png_file
      and io.save never failed
  }

  count = series.frames.size
  io.make_folders(folder)
  lock = lock_folder(folder)
  for index in 0..count {
    invariant lines.size == index, io.save.calls.size == index, io.save never failed

    name = picture_name(index, count)
    picture = series.picture(index)
    if lock is some(held) and is_replaced(folder, held) { fail FolderProblem.replaced }
    io.save("{folder}/{name}", picture.png_file, durable: false)  // It can be painted again.
    lines.push("{name}: {summary.describe(picture.findings)}")
  }
}

// An earlier run's pictures would pass for part of this series, but have another scale.
fn warn_of_leftovers(folder: Path, count: Int) {
  names = io.list_names(folder) catch error {
    Log.line("wavecolor: warning: can't look for an earlier run's pictures: {error}")
    return
  }

  // Only names of one length sort by their numbers, so each length gets its own warning.
  for size, group in names.filter(name => is_leftover(name, count)).group_by(name => name.size) {
    others: LogLine = if size == picture_name(0, count).size {
      "after it"
    } else {
      "with as many digits"
    }

    Log.line("wavecolor: warning: {group[0]} and any {others} are left from an earlier run")
  }
}

fn report(exit_code: u8, message: Str) -> u8 {
  io.report(exit_code, "wavecolor: {system.unquoted_line(message)}")
}

// Returns the exit code.
fn save_and_print(series: Series, folder: Path) -> u8 {
  // The frames get a line each, in order, and only if their pictures were saved.
  claim if result == 0 { Console.print.calls.size == series.frames.size }
  claim before Console.print(line) {
    save_pictures returned _
      and Console.print.calls.size < series.frames.size
      and line.bytes == line_of(series, Console.print.calls.size)
  }

  claim before io.write_stdout(data) {
    io.write_stdout.calls.size < saved_count()
      and io.write_stdout.calls.size < series.frames.size
      and data == line_of(series, io.write_stdout.calls.size) + "\n".bytes
  }

  claim if io.save failed _ { result == cannot_save }

  // Prints are buffered, so only a flush after the last one shows that the lines were written.
  claim before Console.print(_) { not Stdout.flush called }
  claim (result == 0) == (Stdout.flush returned :done)
  claim if save_pictures returned _ { result == 0 or result == cannot_print }

  var lines = List<Text>()
  save_pictures(series, folder, edit lines) catch e {
    exit_code = match e {
      FolderProblem(problem) => report(cannot_save, problem.message)
      io.Error(error) => report(cannot_save, "{error}")
    }

    // Unlike a print, this can't end the command, so the exit code survives a closed pipe.
    for index, line in lines {
      invariant io.write_stdout.calls.size == index

      io.write_stdout("{line}\n") catch _ { break }
    }

    return exit_code
  }

  warn_of_leftovers(folder, series.frames.size)
  for line in lines { Console.print(line) }

  // A closed pipe ends the command here, if it hasn't yet.
  match Stdout.flush() {
    :done => 0
    :failed(reason) =>
      report(cannot_print, "the pictures were saved, but the lines couldn't be written: {reason}")
  }
}

fn run(options: Options) -> u8 {
  // No picture is written unless the whole input was read without a mistake.
  claim before io.save(_, _, _) { read_frames returned _ }
  claim never uses files except [
    files.read,
    io.save,
    io.make_folders,
    io.Folder.open_to_edit,
    io.Folder.lock,
  ]

  // Every picture comes from one series, which has all the frames and the noise floor for them.
  // That floor owes nothing to the chosen peak size, so neither do the marks, cores and lines.
  claim before Series.picture(painted, _) {
    last read_frames returned frames
      and painted.frames == frames
      and painted.floor == (options.floor else vortex.default_floor(Scale.of(frames)))
      and painted.peak == options.peak
      and painted.wants_cores == options.cores
  }

  frames = read_frames(options.file?.path()) catch e {
    return match e {
      input.Mistake(mistake) => report(bad_input, mistake.message())
      io.Error(error) => report(cannot_start, "{error}")
    }
  }

  choices = Choices {
    zoom: options.zoom,
    peak: options.peak,
    floor: options.floor,
    contours: options.contours,
    wants_cores: options.cores,
  }

  pictures = Series(frames, choices) catch too_large {
    return report(cannot_start, too_large.message())
  }

  save_and_print(pictures, options.out.path())
}

fn main() -> u8 {
  options = cli.read<Options>("wavecolor") catch e { return cli.report(e) }
  run(options)
}

// The command itself. A run reads the frames, lays them out as a series, saves its pictures and
// prints their lines. Only this module, saving.stet and folder_lock.stet touch files and streams.
import cli
import io
import system
import ./contour
import ./folder_lock
import ./input
import ./interpolation { Zoom }
import ./noise { NoiseFloor }
import ./saving { line_of, save_pictures, saved_count, warn_of_leftovers }
import ./scale { PeakSize, Scale }
import ./series { Choices, Series }
import ./wave { Frame }

// Paints wave functions, with phase as hue and probability as brightness.
data Options {
  file: cli.FileOrDash?,        // rows of samples such as 12,-7, with a blank line between frames
  out: cli.File,                // the folder for frame-0001.png and the rest
  zoom: Zoom?,                  // pixels between samples (default: enough to fill about 640)
  contours: contour.Count = 4,  // how many sizes get a contour
  peak: PeakSize?,              // the size that gets full brightness (default: the largest size)
  floor: NoiseFloor?,           // the noise floor, as a size (default: a thousandth of the largest)
  cores: Bool,                  // outline each dark core, and measure the charge around it
}

Options is cli.Cli { file as "FILE", out as "-o --out FOLDER" }

fn Options.choices(self) -> Choices {
  Choices { zoom: @zoom, peak_size: @peak, floor: @floor, contours: @contours, wants_cores: @cores }
}

const bad_input: u8 = 1
const cannot_start: u8 = 2
const cannot_save: u8 = 3
const cannot_print: u8 = 4

// A print can wait forever for its reader, or end the command if there's none. So no picture,
// warning or error comes after one, except to say that the lines were lost.
claim before io.save(_, _, _) { not Console.print called and not io.write_stdout called }

claim before Log.line(_) {
  (not Console.print called and not io.write_stdout called) or Stdout.flush returned :failed(_)
}

claim never uses Stdout except [Console.print, Stdout.flush, io.write_stdout, cli.read, cli.report]

// A run asks for the folder's lock before it saves, and saves nothing if another run has it.
claim before io.save(_, _, _) {
  (io.Folder.lock called or io.Folder.open_to_edit failed)
    and every io.Folder.lock failed error { error.reason is not :busy }
}

fn main() -> u8 {
  options = cli.read<Options>("wavecolor") catch e { return cli.report(e) }
  run(options)
}

fn run(options: Options) -> u8 {
  // No picture is written unless the whole input was read without a mistake.
  claim before io.save(_, _, _) { read_frames returned _ }
  claim never uses files except [
    files.read,
    io.save,
    io.make_folders,
    io.Folder.open_to_edit,
    io.Folder.lock,
  ]

  // Every picture comes from one series, which has all the frames, their scale and their floor.
  // That floor owes nothing to the chosen peak size, so neither do the marks, cores and lines.
  claim before Series.picture(painted, _) {
    last read_frames returned frames
      and painted.frames == frames
      and painted.floor == (options.floor else noise.default_floor(Scale.of(frames)))
      and painted.scale == Scale.of(frames, options.peak)
      and painted.wants_cores == options.cores
  }

  frames = read_frames(options.file?.path()) catch e {
    return match e {
      input.Mistake(mistake) => report(bad_input, mistake.message())
      io.Error(error) => report(cannot_start, "{error}")
    }
  }

  series = Series(frames, options.choices()) catch too_large {
    return report(cannot_start, too_large.message())
  }

  save_and_print(series, options.out.path())
}

fn read_frames(path: Path?) -> List<Frame> {
  claim if succeeds { result.size > 0 and wave.have_one_size(result) }

  var parser = input.Parser()
  io.reader_or_stdin(path).each_line(line => parser.add_line(line))
  inner_comment = parser.inner_comment
  frames = parser.finish()

  // It may have been meant to part two frames.
  if inner_comment is some(line) {
    Log.line(
      "wavecolor: warning: line {line}: this comment is inside a frame; only a blank line ends a frame"
    )
  }

  frames
}

// Returns the exit code.
fn save_and_print(series: Series, folder: Path) -> u8 {
  // The frames get a line each, in order, and only if their pictures were saved.
  claim if result == 0 { Console.print.calls.size == series.frames.size }
  claim before Console.print(line) {
    save_pictures returned _
      and Console.print.calls.size < series.frames.size
      and line.bytes == line_of(series, Console.print.calls.size)
  }

  claim before io.write_stdout(data) {
    io.write_stdout.calls.size < saved_count()
      and io.write_stdout.calls.size < series.frames.size
      and data == line_of(series, io.write_stdout.calls.size) + "\n".bytes
  }

  claim if io.save failed _ { result == cannot_save }

  // Prints are buffered, so only a flush after the last one shows that the lines were written.
  claim before Console.print(_) { not Stdout.flush called }
  claim (result == 0) == (Stdout.flush returned :done)
  claim if save_pictures returned _ { result == 0 or result == cannot_print }

  var lines = List<Text>()
  save_pictures(series, folder, edit lines) catch e {
    exit_code = match e {
      folder_lock.Problem(problem) => report(cannot_save, problem.message)
      io.Error(error) => report(cannot_save, "{error}")
    }

    // Unlike a print, this can't end the command, so the exit code survives a closed pipe.
    for index, line in lines {
      invariant io.write_stdout.calls.size == index

      io.write_stdout("{line}\n") catch _ { break }
    }

    return exit_code
  }

  warn_of_leftovers(folder, series.frames.size)
  for line in lines { Console.print(line) }

  // A closed pipe ends the command here, if it hasn't yet.
  match Stdout.flush() {
    :done => 0
    :failed(reason) =>
      report(cannot_print, "the pictures were saved, but the lines couldn't be written: {reason}")
  }
}

fn report(exit_code: u8, message: Str) -> u8 {
  io.report(exit_code, "wavecolor: {system.unquoted_line(message)}")
}

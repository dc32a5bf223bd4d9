// The command itself. Only this module touches files and streams.
import cli
import io
import system
import ./input
import ./scale { Scale }
import ./vortex
import ./wave { Frame }

// Paints wave functions, with phase as hue and probability as brightness.
data Options {
  file: cli.FileOrDash?,      // rows of samples such as 12,-7, with a blank line between frames
  floor: vortex.NoiseFloor?,  // the noise floor, as a size (default: a thousandth of the peak)
}

Options is cli.Cli { file as "FILE" }

type Failure { exit_code: u8, message: Text }

const bad_input: u8 = 1
const cannot_start: u8 = 2

fn read_frames(path: Path?) -> List<Frame> {
  var parser = input.Parser()
  io.reader_or_stdin(path).each_line(line => parser.add_line(line))
  parser.finish()
}

fn run(options: Options) {
  frames = read_frames(options.file?.path()) catch e {
    fail match e {
      input.Mistake(mistake) => Failure { exit_code: bad_input, message: mistake.message() }
      io.Error(error) => Failure { exit_code: cannot_start, message: "{error}" }
    }
  }

  scale = Scale.of(frames)
  floor = options.floor else vortex.default_floor(scale)
  for index, frame in frames {
    vortices = vortex.find_all(frame, floor)
    Console.print("frame {index + 1}: {vortices.size.with_noun("vortex", "vortices")}")
  }
}

fn main() -> u8 {
  options = cli.read<Options>("wavecolor") catch e { return cli.report(e) }
  run(options) catch failure {
    return io.report(failure.exit_code, "wavecolor: {system.unquoted_line(failure.message)}")
  }

  0
}

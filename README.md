# Wave Functions in Color
`wavecolor` paints complex-valued grids as PNG pictures, with phase as hue and probability as brightness. It draws contours of constant size, and marks vortices, where the phase circles a zero. All the pictures of a run share one brightness scale and one color-wheel legend.

## Running it
    stet build -o tmp/wavecolor
    printf '%s\n' '-5,5 5,5' '-5,-5 5,-5' | tmp/wavecolor -o tmp/vortex

That paints x + iy into tmp/vortex/frame-0001.png, and prints:

    frame-0001.png: 1 vortex (1 counterclockwise, 0 clockwise)

For twelve frames of three orbiting vortices, run this. The script also has `beams`, `box` and `packet`.

    python3 examples/waves.py oscillator | tmp/wavecolor -o tmp/oscillator

| Argument | Meaning | Default |
|-|-|-|
| `FILE` | the frames | standard input |
| `-o FOLDER` | where the pictures go | required |
| `--zoom N` | pixels from one sample to the next, 1 to 1024 | the most that fits 640 pixels, or 1 |
| `--contours N` | how many sizes get a contour, 0 to 255 | 4 |
| `--floor N` | the noise floor, as a size in the input's units | a thousandth of the peak size, rounded down |

It exits with 1 for a mistake in the input, 2 for a wrong option or an input that can't be read, and 3 if a picture can't be saved.

## The input
Each line is a row of the grid, top row first. A sample is `REAL,IMAGINARY`, two signed 32-bit integers, and spaces or tabs separate samples. A blank line ends a frame, and a line that starts with `#` is a comment. All frames have the same size. A single row or column is painted as a strip.

Multiply floating-point values by one large number for all frames, such as 30000, and round them. Use ten or more samples per wavelength: interpolating between very different phases makes the size dip, which ripples the contours.

## Reading a picture
- **Hue** is the phase. Positive values are red and negative ones are cyan. All hues are about equally light.
- **Brightness:** a pixel's light is proportional to the probability, the square of the size. The *peak*, which is the largest size in any frame, gets full brightness.
- **Contours** are evenly spaced sizes between zero and the peak.
- **⊕** marks a zero around which the phase rises counterclockwise, and **⊖** clockwise. A zero exactly on a sample or on a cell's side gets no mark, so center a symmetric state on a grid with even sides.
- **The wheel** is the complex plane out to the peak size, with the same colors and contours.

## Nodal lines
Samples can't always tell a nodal line from a string of close vortices, so one rule decides:
- A cell's side *flips* if either end is `0,0`, or the phases at its ends differ by more than 135 degrees, the shorter way.
- Two cells of a frame that share a flipping side are linked. A *chain* is all the cells that links connect, whether they wind or not.
- If a chain has a cell that winds clockwise and another that winds counterclockwise, none of its cells is marked or counted. A cell takes part even if the noise floor or rounding leaves it unmarked.

The limit is that real, opposite vortices in one chain go unmarked. A finer grid may separate them.

## What's proved
- A cell is listed as a vortex only if the phase makes exactly one turn around it, in the direction given, and all four corners are above the noise floor. Values that only cross the real axis on one side of zero, or that are all real, never count as a turn.
- No cell is listed whose chain winds both ways.
- Every other cell with such a turn and such corners is listed, unless it's taken for the rounded node of a stationary state (see NOTES.md). One with a corner inside each quadrant is never taken for that.
- A run's scale comes from all its frames: its peak is the greatest probability of any sample, or 1 if all are zero. That the pixels follow it is only tested.
- No picture is saved until reading the input has finished without an error.

## What's only tested
- Interpolation, hue, brightness and contours are compared with plain versions, and there's a test for a false stripe where the phase wraps.
- The rules for chains and for rounding clear the marks from real nodes, both straight and ring-shaped.
- The printed counts are those of the marks in the picture.
- Marks are drawn at the interpolated zero, a value has one color in every frame and in the wheel, and each picture has the same legend.
- The input is read correctly, and each kind of mistake is reported with its line.
- The PNG files are read back by a separate decoder, and by Python's zlib.

Indexes and sums in the painting and compressing code are checked at run time where they aren't proved.

## Speed
On four cores, 500 frames of 256 by 256 samples (356 MB of text) take about 3 seconds and 270 MB of memory. Every frame is held, at 8 bytes a sample, because the scale isn't known until the last has been read. A chain takes another 16 bytes a cell while it's explored.

# Wave Functions in Color
`wavecolor` paints complex-valued grids as PNG pictures, with phase as hue and probability as brightness. It draws contours of constant size, and marks vortices, where the phase circles a zero. All the pictures of a run share one brightness scale and one color-wheel legend.

## Running it
    stet build -o tmp/wavecolor
    printf '%s\n' '-5,5 5,5' '-5,-5 5,-5' | tmp/wavecolor -o tmp/vortex

That paints x + iy into tmp/vortex/frame-0001.png, and prints:

    frame-0001.png: 1 vortex (1 counterclockwise, 0 clockwise)

For twelve frames of three orbiting vortices, run this. The script also has `doughnut`, `beams`, `box`, `packet` and `spreading`.

    python3 examples/waves.py oscillator | tmp/wavecolor -o tmp/oscillator

| Argument | Meaning | Default |
|-|-|-|
| `FILE` | the frames | standard input |
| `-o FOLDER` | where the pictures go | required |
| `--zoom N` | pixels from one sample to the next, 1 to 1024 | the most that fits 640 pixels, or 1 |
| `--contours N` | how many sizes get a contour, 0 to 255 | 4 |
| `--peak N` | the peak size, in the input's units, 1 to 4294967295 | the input's largest size |
| `--floor N` | the noise floor, as a size in the input's units | a thousandth of the input's largest size, rounded down |
| `--cores` | outline each dark core, and measure the charge around it | off |

It exits with 1 for a mistake in the input, 2 for a wrong option, an input that can't be read or a plot that's too large, 3 if the folder is in use or a picture can't be saved, and 4 if every picture was saved but the lines can't be written. If a save fails, the pictures before it still get their lines.

The lines are printed once the saving is over, after any warning or error about the input or the pictures. So `| head` may end the command, but it loses no picture and no message.

While one run is saving in a folder, another that would save there, by any path, is refused without waiting. It saves nothing and prints no lines. A run that was killed, or has finished saving, keeps nobody out. The lock is on the folder itself, so there's no lock file.

## The input
Each line is a row of the grid, top row first. A sample is `REAL,IMAGINARY`, two signed 32-bit integers, and spaces or tabs separate samples. A blank line ends a frame, and a line that starts with `#` is a comment. All frames have the same size. A single row or column is painted as a strip.

Only a blank line ends a frame. If a comment stands between two rows of one frame, the command warns once a run, with the first such comment's line. Frames with nothing between them, as `cat` can leave them, are joined into one with no warning.

Multiply floating-point values by one large number for all frames, such as 30000, and round them. Use ten or more samples per wavelength: interpolating between very different phases makes the size dip, which ripples the brightness.

## Reading a picture
- **Hue** is the phase. Positive values are red and negative ones are cyan. All hues are about equally light.
- **Brightness:** a pixel's light is proportional to the probability, the square of the size. The *peak* gets full brightness. It's the largest size in any frame, unless `--peak` sets it.
- **Contours** are evenly spaced sizes between zero and the peak. Each level is raised by 2 units, but by at least 0.002% and at most 0.2% of the peak size. So if the peak is 1000 or more, rounding doesn't speckle a flat region that's at a level.
- **⊕** marks a zero around which the phase rises counterclockwise, and **⊖** clockwise. A zero exactly on a sample or on a cell's side gets no mark, so center a symmetric state on a grid with even sides, or use `--cores`.
- **The wheel** is the complex plane out to the peak size, with the same colors and contours. With more than 20 contours it has no rings, which would wash out its colors. The plot keeps them all, and the legend still gives their step.

## Choosing the scale
This packet's size falls from 29879 to 3721 as it spreads, so its last picture is nearly black and has no contour:

    python3 examples/waves.py spreading 9 | tmp/wavecolor -o tmp/dim

`--peak` sets the peak size for the whole run. Now the last picture is bright, with contours 800 apart:

    python3 examples/waves.py spreading 9 | tmp/wavecolor -o tmp/bright --peak 4000

- To lay two runs side by side, give them the same `--peak`, `--zoom` and `--contours`. A frame's plot is then the same whatever other frames are in its run, apart from its marks and cores.
- A size above the peak keeps its hue, at full brightness, and has no contours of its own. That's the middle of the packet's earlier frames. If a run has such a sample, the bar in every legend ends in `PEAK+`, for "the peak or more".
- The marks, the cores and the printed lines don't change. The default noise floor still goes by the input, so a low peak can light up a vortex that's under the floor and unmarked. Lower `--floor` to mark it.

## The size that contours follow
- A cell is *calm* if no corner is `0,0`, and the phases at the ends of each side differ by less than 90 degrees, the shorter way. In a strip, a cell is two neighboring samples.
- In a calm cell, contours follow the corners' own sizes, interpolated linearly along rows and columns. So a travelling wave isn't striped where its size is constant.
- In any other cell they follow the size of the interpolated value, as brightness does, so nodes and vortices have their lines.
- A pixel on a shared side belongs to the cell to its right or below it.

The limits are that a contour may jog where the two kinds of cell meet, and that four or fewer samples a wavelength can still make stripes. So can rounding, if a flat wave's size is within a unit of a raised level.

## Nodal lines
Samples can't always tell a nodal line from a string of close vortices, so one rule decides:
- A cell's side *flips* if either end is `0,0`, or the phases at its ends differ by more than 135 degrees, the shorter way.
- Two cells of a frame that share a flipping side are linked. A *chain* is all the cells that links connect, whether they wind or not.
- If a chain has a cell that winds clockwise and another that winds counterclockwise, none of its cells is marked or counted. A cell takes part even if the noise floor or rounding leaves it unmarked.

The limit is that real, opposite vortices in one chain go unmarked. A finer grid may separate them, but not if a vortex lies on a node. And a node whose chain winds only one way keeps its false marks.

## Cores
A state with angular momentum m = 2 has a dark middle where no cell can be marked, so it prints "no vortices". `--cores` measures the turns around that middle:

    python3 examples/waves.py doughnut 1 | tmp/wavecolor -o tmp/doughnut --cores

    frame-0001.png: 1 core (+2), net charge +2

- A cell's side is *clear* if both its ends are above the noise floor, and their phases differ by less than 90 degrees, the shorter way.
- Cells that share a side that isn't clear are joined. A *core* is a cell with such a side, and all the cells that joins connect to it. A strip has none.
- A core is *open* if one of its sides on the frame's edge isn't clear. It's never shown, and keeps its marks.
- Any other core has a *charge*: the whole turns that the phase makes along its border, walked with the core on the left. The borders of its holes count too, so a ring-shaped node has charge 0, whatever it surrounds.
- If the charge is -1, 0 or +1, and the marks in the core add up to it, they stay, and the core isn't shown. ⊕ counts +1, and ⊖ counts -1.
- Otherwise its marks are neither drawn nor counted, and the core is *shown*, unless its charge is 0.

A shown core gets a yellow line along its border, with its charge beside it, and every legend of the run gets a key. The printed line counts the marks that stay, and then gives the shown charges in the order of each core's first cell, row by row. The net charge is the sum of both:

    frame-0001.png: 1 vortex (1 counterclockwise, 0 clockwise), 2 cores (-1, +2), net charge +2

The limits are:
- An open core's charge is unknown. Only its marks are in the net charge.
- A coarse grid can split a multiple vortex, or merge close ones. A merged pair of opposite vortices may not show at all.
- In a crowded picture, a label may have to cover other labels, lines or marks. A larger `--zoom` parts them.

## Other limits
- A plot may have at most 1000000000 pixels, not counting the margins and the legend. A strip is 512 pixels across. A run with a larger plot is refused, with its width and height, and writes nothing.
- A cell has four corners, so it can show only one turn. A double or higher vortex gets several marks or none, and one of them may have the wrong sign. `--cores` measures it.
- A finer grid has smaller samples beside each zero, so the default noise floor can hide real vortices, with no warning. The `beams` example has 42 at 128 samples, 26 at 1024 and 10 at 3000. With `--floor 0` it has 42 at each, and at 1024 `--cores` shows the other 16 as cores.
- Where the file system can't tell that a folder is in use, runs save there without a warning, and two at once can mix their scales. That's so if it has no locks, if you may not read the folder, or if you name it as `/dev/fd/N`. On NFS and SMB, it may only tell of runs on the same machine.
- A run stops with exit code 3 if its folder is replaced while it's saving. One picture can still reach the new folder, if that happens just as its save begins.
- A kill or a power cut may leave a folder with pictures from two runs, on two scales, or with damaged ones. A hidden, half-saved file may stay until that picture is saved again. No picture is ever removed.
- An input that's cut short is accepted if what's left is still valid, as when the first frame loses whole rows.

## What's proved
The proofs cover which vortices and cores are *listed* for a frame, the plot's rows of colors, and the calls that draw marks, in runs that don't panic. Putting all that into a PNG file, with the cores' lines and labels and the legend, is only tested.

**Vortices,** before `--cores` overrules any
- A cell is listed as a vortex only if the interpolated phase makes exactly one turn around it, in the direction given, and all four corners are above the noise floor. Values that only cross the real axis on one side of zero, or that are all real, never count as a turn.
- Every such cell is listed, once, unless its chain winds both ways or rounding can explain it, by the rule in NOTES.md. In those two cases it never is.
- The rule for rounding hides only cells whose corners are nearly on one line through zero. It doesn't apply if a corner is √2 units or more from the line through zero and another corner that's at least as large. Nor does it if there's a corner inside each quadrant.
- A stationary state gets no marks, if its values are real numbers times one phase, with each part rounded by less than a half.
- The noise floor is the one given, or else a thousandth of the largest size in all the frames, rounded down.
- `--peak` changes neither the noise floor, nor the vortices and cores that are listed, nor the printed lines.

**Cores**
- Every core that isn't open is found, and no other, in the order of their first cells. Each one's charge is the turns along its border.
- The marks that stay and the cores that are shown follow the rules under "Cores". Without `--cores`, every mark stays and no core is shown.
- A mark that stays is one that's listed without `--cores`, and its cell isn't in a shown core.
- Take any cells whose whole border is clear, such as those inside a loop of clear sides. The marks and the shown charges among them add up to the turns along that border.

**Marks and counts**
- Each mark has its center somewhere in a listed vortex's cell, and has that vortex's sign. A picture is painted in bands of rows, and each band gets every mark that could reach it, on top of the plot.
- A run that succeeds prints one line for each frame, in order, once all the pictures are saved. The line counts the listed vortices of each sign.
- With `--cores`, the net charge is the sum of those marks and the shown cores' charges. How the cores and the charges are written, with their signs, is only tested.
- If a save fails, the exit code is 3, and only the pictures before it can get lines.
- Once the pictures are saved, the exit code is 0 only if standard output has taken all the lines, and otherwise it's 4. A closed pipe ends the command before that.

**Colors**
- Every plot of a run has the same peak size. It's the one that `--peak` gives, or else the largest size in all the frames, or 1 if all are zero.
- The legend is given the plots' peak size, contours and noise floor, and is told whether any sample is above the peak.
- Off the contours, a pixel's hue and brightness both come from one value, which is interpolated from the four samples around it. At a sample's own pixel, that value is the sample, as 32-bit floats. That it's accurate between samples, and that each angle gets the right hue, is only tested.
- A pixel's red, green and blue are its hue's own, times that value's size over the peak size, to about one level in 255. So its light is proportional to the probability, up to the peak. Above the peak, they're the hue's own.
- A contour changes a pixel only if a level lies between its size and a neighbor's (see "The size that contours follow"). The levels are evenly spaced, and raised by at most 0.2% of the peak size. Their number and the exact raise are only tested.
- In a calm cell, the size that contours follow stays between the least and the greatest of the corners' sizes, to about 0.0003% of the greatest. So it has no dip between samples.

**Input and files**
- A row is accepted exactly when each of its words is two 32-bit integers with a comma between them, and it's as wide as the first row. Its samples are kept as written and in order. A comment adds nothing, and a blank line ends a frame.
- An accepted input has at least one frame, and all its frames have one size. A mistake is blamed on its own line, or on the first line of a frame that has the wrong height.
- A run is refused as too large exactly when its plot would have more than 1000000000 pixels, so no picture has a larger one. Working out the plot's width and height, the message and the exit code are only tested.
- No picture is saved until the input has been read without an error. The command changes files only by making folders, locking the one that it saves in, and saving.
- No picture is saved before the run has tried to lock the folder, or after it has found the lock taken. Holding it until the last save is only tested.
- No frame's line is printed before a save. No warning or error follows a line, unless the lines couldn't be written.

## What's only tested
- Each picture shows its own frame. The rows, the marks and the legend reach the right places in it, and no band or row is left out. The printed counts are also compared with the marks in a saved picture.
- Between samples, interpolation is accurate, and the tables give each angle its hue. Both are compared with plain versions, also for samples that are billions of times the peak size, and there's a test for a false stripe where the phase wraps.
- Contours do appear at each level, in both kinds of cell, and have the right strength. A rounded wave of one size gets none if it's at a level, or clear of one, and has over four samples a wavelength.
- With `--peak`, a frame's plot is the same alone as beside a dimmer or a brighter frame, and saved pictures have the same marks and charges as without it.
- The rule for chains clears the marks from the straight and ring-shaped nodes that were tried.
- Each shown core's whole border is outlined, and nothing else is. Its charge is written once, whole and clear of the legend, and moves aside for a mark or another core. Every legend has the key to cores.
- The printed line lists the shown charges in order, with their signs. They're also compared with the labels that are read back from saved pictures.
- A mark has its shape, and stands at the interpolated zero within its cell.
- Each picture has the same legend, and a value has the same color in the wheel as in a plot. The legend's peak size, contour step, noise floor and the plus of `PEAK+` are read back from saved pictures. Its angles and key to the marks are checked too, and its rings for every number of contours.
- Every line of the input reaches the parser, and a mistake's message names the right line, problem and sample.
- The first comment between two rows of one frame gets a warning, unless the input has a mistake. No other comment gets one.
- The other options, the file names and the exit codes are as described above, and an earlier run's leftover pictures get a warning.
- Two runs don't interleave their saves, wherever one is paused, and by whichever path the other names the folder. A run that's killed or waits for its reader keeps nobody out, a folder that can't be locked is still saved in, and a run stops if its folder is replaced.
- With a closed or a full pipe, the same pictures are saved and the same messages arrive. After a failed save, every earlier picture gets its line.
- Lines that are lost to a full disk, or to an output that isn't open for writing, get a message.
- The PNG files are read back by a separate decoder, and by Python's zlib.

## What's checked at run time
- A frame has as many samples as its rows times its columns.
- The place of a vortex's zero is a number.
- A core's label fits in the picture, to the left of the legend, and a clear side doesn't pass through zero.
- Indexes and sums in the painting and compressing code are in range, where that isn't proved.

## Speed
On four cores, 500 frames of 256 by 256 samples (356 MB of text) take about 3 seconds and 270 MB of memory. Every frame is held, at 8 bytes a sample, because the scale isn't known until the last has been read. A chain takes another 16 bytes a cell while it's explored.

With `--cores`, the time stays in proportion to the samples. A frame of 3000 by 3000 takes about 0.7 seconds in place of 0.2, whether it has one core that fills it or half a million small ones. A frame's cores take 16 bytes a cell while it's painted, and their lines 32 bytes a side.

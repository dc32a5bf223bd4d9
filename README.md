# Wave Functions in Color
A wave function has both a size and a phase at every point, which makes it hard to picture. `wavecolor` is a command for students of quantum mechanics, and their teachers, that paints one as a PNG picture. The phase becomes a hue, and the probability becomes brightness. It draws contours of constant size, and marks vortices, where the phase circles a zero.

You give it your wave function's values on a grid, with one grid, or *frame*, for each moment. Each frame gets a picture, and they all share one brightness scale and one legend, so you can compare them.

## Paint your own wave function
You need `stet` to build the command, and Python 3 for the examples. Run these lines in the project's folder. They paint (x + iy) exp(-r²/2), a state of a round well with angular momentum m = 1.

```sh
stet build -o tmp/wavecolor

cat > tmp/mine.py <<'END'
from cmath import exp

def psi(x, y):
    return complex(x, y) * exp(-(x**2 + y**2) / 2)

points = [-3 + 6 * n / 63 for n in range(64)]
for y in reversed(points):  # The top row comes first.
    row = [30000 * psi(x, y) for x in points]
    print(" ".join(f"{round(z.real)},{round(z.imag)}" for z in row))
END

python3 tmp/mine.py | tmp/wavecolor -o tmp/mine
```

The command saves tmp/mine/frame-0001.png, a bright ring that runs once through the hues, and says what it found there:

    frame-0001.png: 1 vortex (1 counterclockwise, 0 clockwise)

Now put your own formula in `psi`. To show it changing with time, print a frame for each moment, with a blank line after each. Three habits give good pictures:
- The command reads integers, so multiply your values by one large number for all frames, such as 30000, and round them.
- Use ten or more samples per wavelength. Interpolating between very different phases makes the size dip, which ripples the brightness.
- Center a symmetric state on a grid with even sides, as above. A zero that's exactly on a sample, or on the line between two, gets no mark, though `--cores` can find it.

examples/waves.py has six states to try: `oscillator`, `doughnut`, `beams`, `box`, `packet` and `spreading`. This paints twelve frames of three orbiting vortices:

```sh
python3 examples/waves.py oscillator | tmp/wavecolor -o tmp/oscillator
```

## Reading a picture
- **Hue** is the phase. Positive values are red and negative ones are cyan. All hues are about equally light.
- **Brightness** shows the probability, which is the square of the size. A pixel's light is proportional to it. The *peak* gets full brightness, and is the largest size in any frame unless you choose another.
- **Contours** are pale lines at evenly spaced sizes between zero and the peak.
- **⊕** marks a zero around which the phase rises counterclockwise, and **⊖** one where it rises clockwise. A mark stands in a *cell*, the square between four neighboring samples. All four have to be larger than the *noise floor*.
- **The wheel** in the legend is the complex plane out to the peak size, with the plot's colors and contours. With more than 20 contours it leaves them off, since they would wash out its colors. The plot keeps them all, and the legend still gives their step.

## If the pictures are too dark
This packet's size falls from 29879 to 3721 as it spreads, so its last picture in tmp/dim is nearly black and has no contour. `--peak` sets the peak size for a whole run, so the last one in tmp/bright is bright, with contours 800 apart.

```sh
python3 examples/waves.py spreading 9 | tmp/wavecolor -o tmp/dim
python3 examples/waves.py spreading 9 | tmp/wavecolor -o tmp/bright --peak 4000
```

A size above the peak keeps its hue, at full brightness, and has no contours of its own. If a run has such a sample, the bar in every legend ends in `PEAK+`, for "the peak or more".

`--peak` doesn't change the marks, the cores or the printed lines. The default noise floor still goes by the input, so a low peak can light up a vortex that's under the floor and unmarked. Lower `--floor` to mark it.

To lay two runs side by side, give them the same `--peak`, `--zoom` and `--contours`. A frame's plot is then the same whatever other frames are in its run, apart from its marks and cores.

## If a vortex is missing
A cell has four corners, so it can show only one turn. A double or higher vortex gets several marks or none, and one of them may have the wrong sign. For example, the `doughnut` has m = 2, but prints "no vortices". `--cores` outlines its dark middle, or *core*, in yellow, and writes beside it the *charge*, which is the number of turns around it:

```sh
python3 examples/waves.py doughnut 1 | tmp/wavecolor -o tmp/doughnut --cores
```

    frame-0001.png: 1 core (+2), net charge +2

The default noise floor can also hide real vortices, with no warning, because a finer grid has smaller samples beside each zero. The `beams` example has 42 at 128 samples, 26 at 1024 and 10 at 3000. With `--floor 0` it has 42 at each, and at 1024 `--cores` shows the other 16 as cores.

## The command
| Argument | Meaning | Default |
|-|-|-|
| `FILE` | the frames | standard input |
| `-o FOLDER` | where the pictures go | required |
| `--zoom N` | pixels from one sample to the next, 1 to 1024 | the most that fits 640 pixels, or 1 |
| `--contours N` | how many sizes get a contour, 0 to 255 | 4 |
| `--peak N` | the peak size, in the input's units, 1 to 4294967295 | the input's largest size, or 1 if all are zero |
| `--floor N` | the noise floor, as a size in the input's units | a thousandth of the input's largest size, rounded down |
| `--cores` | outline each dark core, and measure the charge around it | off |

It exits with 1 for a mistake in the input, 2 for a wrong option, an input that can't be read or a plot that's too large, 3 if the folder is in use or a picture can't be saved, and 4 if every picture was saved but the lines can't be written.

### The input
Each line is a row of the grid, top row first. A sample is `REAL,IMAGINARY`, two signed 32-bit integers, and spaces or tabs separate samples. A line that starts with `#` is a comment. All frames have the same size, and a single row or column is painted as a strip that's 512 pixels across.

Only a blank line ends a frame. If a comment stands between two rows of one frame, the command warns once a run, with the first such comment's line. Frames with nothing between them, as `cat` can leave them, are joined with no warning. An input that's cut short is accepted if what's left is still valid, as when the first frame loses whole rows.

A plot may have at most 1000000000 pixels, not counting the margins and the legend. A run with a larger one is refused, with its width and height, and writes nothing.

### The output
The lines are printed once the saving is over, after any warning or error about the input or the pictures. So `| head` may end the command, but it loses no picture and no message. If a save fails, the pictures before it still get their lines.

No picture is ever removed, so the command warns if an earlier run's are left in the folder. A kill or a power cut may leave pictures from two runs, on two scales, or damaged ones. A hidden, half-saved file may stay until that picture is saved again.

While one run is saving in a folder, another that would save there, by any path, is refused without waiting, and saves and prints nothing. A run that was killed, or has finished saving, keeps nobody out. The lock is on the folder itself, so there's no lock file. It has two limits:
- If the file system has no locks, if you may not read the folder, or if you name it as `/dev/fd/N`, runs save there without a warning, and two at once can mix their scales. On NFS and SMB, the lock may only cover one machine.
- A run stops with exit code 3 if its folder is replaced while it's saving. One picture can still reach the new folder, if that happens just as its save begins.

### Speed
On four cores, 500 frames of 256 by 256 samples (356 MB of text) take about 3 seconds and 270 MB of memory. Every frame is held, at 8 bytes a sample, because the scale isn't known until the last has been read. A chain takes another 16 bytes a cell while it's explored.

With `--cores`, the time stays in proportion to the samples. A frame of 3000 by 3000 takes about 0.7 seconds in place of 0.2, whether it has one core or half a million. A frame's cores take 16 bytes a cell while it's painted, and their lines 32 bytes a side.

## The exact rules
You need these only to explain a surprising picture. Two phases are always compared the shorter way around.

### Contours and calm cells
A cell is *calm* if no corner is `0,0`, and the phases at the ends of each side differ by less than 90 degrees. In a strip, a cell is two neighboring samples. A pixel on a shared side belongs to the cell to its right or below it.

In a calm cell, contours follow the corners' own sizes, interpolated linearly along rows and columns, so a travelling wave isn't striped where its size is constant. In any other cell they follow the size of the interpolated value, as brightness does, so nodes and vortices have their lines.

Each level is raised by 2 units, but by at least 0.002% and at most 0.2% of the peak size. So if the peak is 1000 or more, rounding doesn't speckle a flat region that's at a level.

A contour may jog where the two kinds of cell meet, and four or fewer samples a wavelength can still make stripes. So can rounding, if a flat wave's size is within a unit of a raised level.

### Nodal lines and chains
Samples can't always tell a nodal line from a string of close vortices, so two rules withhold marks.

A cell that winds isn't marked if rounding to integers can explain it, as it can along a stationary state's nodes. That's so if each pair of its corners is less than half a unit, in each part, from a line through zero.

A cell's side *flips* if either end is `0,0`, or the phases at its ends differ by more than 135 degrees. Two cells of a frame that share a flipping side are linked, and a *chain* is all the cells that links connect. If a chain has a cell that winds clockwise and another that winds counterclockwise, none of its cells is marked or counted. A cell takes part even if it doesn't wind, or if the noise floor or rounding leaves it unmarked.

So real, opposite vortices in one chain go unmarked. A finer grid may separate them, but not if a vortex lies on a node. And a node whose chain winds only one way keeps its false marks.

### Cores
A cell's side is *clear* if both its ends are above the noise floor, and their phases differ by less than 90 degrees. Cells that share a side that isn't clear are joined. A core is a cell with such a side, and all the cells that joins connect to it. A strip has none.

A core is *open* if one of its sides on the frame's edge isn't clear. It's never shown, and keeps its marks. Its charge is unknown, so only those marks are in the net charge.

Any other core's charge is the whole turns that the phase makes along its border, walked with the core on the left. The borders of its holes count too, so a ring-shaped node has charge 0, whatever it surrounds.
- If the charge is -1, 0 or +1, and the marks in the core add up to it, they stay, and the core isn't shown. ⊕ counts +1, and ⊖ counts -1.
- Otherwise its marks are neither drawn nor counted, and the core is *shown*, unless its charge is 0.

A shown core gets its yellow line and its charge, and every legend of the run gets a key. The printed line counts the marks that stay, and then gives the shown charges in the order of each core's first cell, row by row. The net charge is the sum of both:

    frame-0001.png: 1 vortex (1 counterclockwise, 0 clockwise), 2 cores (-1, +2), net charge +2

A coarse grid can split a multiple vortex, or merge close ones, and a merged pair of opposite vortices may not show at all. In a crowded picture, a label may have to cover other labels, lines or marks. A larger `--zoom` parts them.

## What's proved and what's only tested
The program is written in Stet, whose compiler proves claims about it for every input. `stet prove --thorough` checks the proofs, and `stet test --thorough --scripts` runs the tests. In short, it's proved which vortices and cores are found, and how a plot's rows are colored. Putting those into a PNG file, with the cores' lines, the labels and the legend, is only tested.

The proofs are about runs that don't panic. A few things are checked as the program runs, and would stop it: that a frame has all its samples, that a vortex's zero has a place, that a clear side misses zero, that a label fits, and that indexes and sums are in range.

**Vortices.** It's proved that a cell is found, once, exactly when the interpolated phase makes one turn around it, its corners are above the noise floor, and neither rounding nor its chain withholds it. It gets that turn's direction. Values that are all real, or that cross the real axis on just one side of zero, never count as a turn. The noise floor is the one that you give, or else its default, and `--peak` changes neither it, nor what's found, nor the printed lines.

The rule for rounding is proved to clear a stationary state, if its values are real numbers times one phase, with each part rounded by less than a half. It never hides a cell with a corner inside each quadrant, or with one that's √2 units or more from the line through zero and a corner at least as large. That the rule for chains clears straight and ring-shaped nodes is only tested.

**Marks.** A picture is painted in bands of rows. It's proved that each band gets every mark that could reach it, on top of the plot, in its vortex's cell and with its sign. A mark's shape, and that it stands on the zero, are only tested.

**Cores.** It's proved that every core that isn't open is found, in order and with the right charge, and that marks stay and cores are shown by the rules above. `--cores` adds no mark, and leaves none in a shown core. Inside any clear border, the marks and the shown charges add up to the turns along it. Drawing the outlines, the labels and the key is only tested.

**Colors.** It's proved that every plot of a run has the same peak size, which is the one that you give or else its default, and that the legend is given the plots' settings and is told whether a sample is above the peak. Off the contours, a pixel's hue and brightness come from one interpolated value, which at a sample's own pixel is that sample, as 32-bit floats. Its red, green and blue are the hue's own, scaled by its share of the peak size, to about one level in 255. Above the peak they're the hue's own.

It's only tested that interpolation is accurate between samples, that each angle gets the right hue, that there's no false stripe where the phase wraps, and that `--peak` gives a frame the same plot in any run. All that the legend shows is only tested too, including the wheel's colors.

**Contours.** It's proved that a contour changes a pixel only if a level lies between its size and a neighbor's, and that the levels are evenly spaced and raised by at most 0.2% of the peak. In a calm cell, the size that they follow stays between the corners' sizes, to about 0.0003% of the greatest. Their number, their strength, the exact raise, and that they do appear at each level but not on a flat wave, are only tested.

**The input.** It's proved that a row is accepted exactly when it's well formed and as wide as the first, that its samples are kept as written, and that comments and blank lines do as described. An accepted input has frames of one size, and a mistake is blamed on its own line, or on the first line of a frame of the wrong height. A run is refused as too large exactly when its plot would pass the limit. Working out the plot's size, passing each line to the parser, the messages and the warning about comments are only tested.

**Files.** It's proved that nothing is saved until the input has been read without a mistake and the run has tried for the folder's lock, nor once it has found the lock taken. The command changes files only by making folders, locking and saving. It's only tested that the lock keeps other runs out until the last save, that a replaced folder stops a run, and that leftovers get a warning. Tests also cover the file names and the other options, and read the pictures back to check that each is a valid PNG of its own frame, with every part in its place.

**Printed lines.** It's proved that a run that succeeds prints one line for each frame, in order, with the counts of its marks and the right net charge. No line comes before a save, and no message comes after a line, unless the lines couldn't be written. A failed save gives exit code 3, and only earlier pictures can get lines. Once all are saved, the exit code is 0 only if every line was written, and otherwise it's 4, unless a closed pipe ends the command first.

It's only tested that those earlier pictures do get their lines, how the cores and their charges are worded, and that a line matches its saved picture. The other exit codes are only tested too, as is what happens with a closed pipe, a full pipe or a full disk.

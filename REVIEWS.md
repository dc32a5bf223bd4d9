# Reviews

## 2027-01-09, at 304621b
**No bug found.**

### What I tried
- **Against a separate model,** written from README.md and NOTES.md: the printed lines of 3000 random runs, every plot pixel and contour of 1000 more, and the places of 150 marks. They had zeros on samples and sides, multiple vortices and the ends of the 32-bit range. The runs mixed `--peak`, `--floor`, `--zoom`, `--contours` and `--cores`. The lines matched exactly, and the colors to within 1.6 levels in 255.
- **The ticket's promises:** without `--peak`, 300 runs were byte for byte those of the build before it. With it, 200 plots were the same alone as beside other frames. Wrong values are refused. I didn't time the two builds.
- **Known answers:** the six examples on odd and even grids, m = 1 to 5, flattened vortices, and straight and ring-shaped nodes on moving waves.
- **Text:** CR LF, a byte-order mark, odd blanks, comments, fractions, numbers out of range, and the command's own output.
- **Files:** pipes, links, an input that's replaced or rewritten while it's read, a failed save, a kill while saving, and two runs at once.
- **Sizes:** 10001 frames, 2000 by 2000 of noise, 250000 cores, and strips of a million samples. Each took under 2 seconds.

### For the owner to decide
These aren't counted as bugs, but could hurt a user. Each exits with 0 and gives no warning, unless it says otherwise.

README.md or NOTES.md names these:
1. **Should the command say when the noise floor hides a vortex?** `--peak` makes it easier to meet. After a frame of size 30000, `-15,15 15,15` over `-15,-15 15,-15` with `--peak 20` is a bright vortex, and prints "no vortices".
2. **Should a low `--peak` raise the contours further?** The raise is at most 0.2% of the peak, which below 1000 may not clear the rounding. A rounded plane wave of size 20 with `--peak 100 --zoom 4` has false contours on a quarter of its pixels. So does one of size 802 with `--peak 4000`, on a third, since it's at a raised level.
3. **Should pixels above `--peak` be flagged?** That's NOTES.md's open question. Only the legend's `PEAK+` tells a clipped packet from one with a flat top.
4. **The limits that you settled earlier still stand.** The formulas are sampled from -4 to 4, and scaled to a peak of 30000.
   - sin(x + y + 1.5) exp(i(x - y)) on 64 by 64 gets a false ⊕. `--cores` keeps it, and prints "net charge +1".
   - (x + iy)(4x + 3y) exp(-r²/2) on 128 by 128 loses its real vortex. `--cores` prints "net charge 0", and doesn't say that a core was open.
   - (x + iy)³ exp(-r²/2) on 32 by 32 gets four ⊕ and a false ⊖. `--cores` rightly gives +3.
   - `beams` at 3000 samples has 10 of its 42 marks. `--cores` shows the other 32.
   - An input that's cut inside its last number, between frames or between the first frame's rows is painted as if it were whole.

They don't name these:

5. **Should two runs be kept out of one folder?** Two at once, one with `--peak 999`, left 20 pictures on one scale and 460 on the other.
6. **Should lost lines have a listed exit code?** With `> /dev/full`, the command says that it couldn't write its output, and exits with 101. README.md lists only 1, 2 and 3.
7. **Should a very long row be refused?** One row of 6 million samples took 23 seconds and 7.7 GB of memory, and made a picture of 3.3 GB. A million took 1.6 seconds and 680 MB.

## 2027-01-09, at 4ae15dc
**No bug found.** The code is the same as in the review above, so I looked where that one didn't.

### What I tried
- **Cores in saved pictures:** 2400 pictures with 6900 shown cores, at zooms from 1 to 300, against a separate model. Wherever I could read every label, the labels were right, and so was each pixel of the lines that no label covered. Item 10 has the rest.
- **Marks:** 2000 cells, some nearly flat or at the ends of the 32-bit range, against exact zeros. Each mark had the right sign, and was within about half a pixel.
- **The legend:** its peak size, contour step, noise floor and `PEAK+`, read back from 1500 pictures, with peaks next to the largest size. The longest numbers fit.
- **Known answers:** 16 states of a round well, with up to three ring-shaped nodes, on 7 grids and at 8 overall phases. `--cores` always gave the right net charge, and the phase never changed a line. 300 strips were the same as a row and as a column, to one level in 255.
- **"No run is slower":** I timed this build against the one before `--peak`, on 8 workloads. It took at most 1% more processor time. README.md's figures for 500 frames held.
- **Sizes:** nested rings, a comb-shaped core, and 150000 cores in a tall or a wide frame each took about a second or less. A picture of 2.6 billion pixels took 6 seconds, and its checksums were right.
- **Options and surroundings:** 45 command lines with odd paths and values, hard links, a pipe in a picture's place, closed and non-blocking streams, limits on files, one processor, UTF-16 and bare CRs, and 9999 frames after 10000.

### For the owner to decide
Items 1 to 7 above still stand. These follow README.md, and aren't counted as bugs, but could hurt a user. Each exits with 0 and gives no warning, unless it says otherwise.

8. **Should the wheel have fewer rings when there are many contours?** They pale 43% of its pixels at `--contours 20`, 87% at 40, and nearly all from 83 up. With the `spreading` example at `--contours 100`, the last plot has a few thin lines on near black, while the wheel is pale all over, with a gray middle. So it's no longer a key to the plot's colors (NOTES.md's rule 5).
9. **Should the command say what size of frame it read?** Frames that are parted only by comments, or files joined by `cat` with no blank line, become one tall frame, and the seams can get marks. `# t=0`, `-5,5 5,5`, `-5,-5 5,-5` and then the same three lines again print "3 vortices (2 counterclockwise, 1 clockwise)" for one picture.
10. **Should the command say when a label is covered?** In 119 of my 2400 pictures, all at `--zoom` 3 or less, crowding left a charge that couldn't be read whole. The printed line was right. I painted 118 of them again at `--zoom 13`, and could read every label. README.md names this limit, but any grid over 161 samples wide gets such a zoom by default.
11. **Should a picture replace a symbolic link of its name?** NOTES.md says that it replaces any file. A link stops the run with a clear message and exit code 3, and what it points to is untouched.

## 2027-01-09, the owner's answers
Items 5 to 9 are mended. The rest are settled, and stay as README.md and NOTES.md give them.

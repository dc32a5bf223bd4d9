# Notes

## Open questions
None.

## Rules that always hold
README.md gives the exact rules for contours, rounding, chains, clear sides and cores.

1. A pixel's hue is the angle of the interpolated value, so there's no false stripe where the phase wraps around.
2. The same probability is equally bright in every frame. With the same `--peak`, `--zoom` and `--contours`, a frame's plot is the same in any run, apart from its marks and cores.
3. Every picture of a run has the same legend, and a color in its wheel means what it means in the plot.
4. A contour is drawn only where the size crosses its level, and changes no other pixel.
5. A cell is marked exactly when the phase winds around it a whole number of times that isn't zero, all four corners are above the noise floor, rounding can't explain it, and its chain doesn't wind both ways. With `--cores`, a core's charge may overrule marks, but none is added, and none stands in a shown core.
6. With `--cores`, inside any loop of clear sides that doesn't touch itself, the marks and the shown charges add up to the turns that the phase makes counterclockwise around it.
7. A shown core's whole border is outlined. Its charge is written once beside that line, whole, and clear of the legend.
8. The printed line tells exactly the marks and cores in the picture, and `--peak` changes none of the three.
9. A mistake in the input is reported with its line, and no picture is written.
10. A run that exits with 0 has saved every picture and written every line. Who reads the lines makes no difference to the pictures, the warnings or the errors, apart from the one that says that the lines couldn't be written.
11. If two runs save in one folder, their saves never interleave, wherever the file system can tell.

## Other rules
**Pictures**
- A pixel on the plot's right or bottom edge has no cell beyond it, so for contours it belongs to the cell whose side it's on.
- Marks aren't moved apart, so close ones can cover each other. Each is still counted.
- A core's line has a black edge, and passes under marks. A clear side between two cells of one core isn't part of its border.
- A core's label is on a black plate. It goes above the core, below it, to its right or to its left, wherever it covers the least of the marks, the lines and the earlier labels. It's on top of what it does cover, which is still counted.
- With `--cores`, a plot that's only a few pixels wide gets a wider gap before the legend, if its longest possible label needs that.
- A sample above `--peak` gets no warning, and no flag in the plot.

**Files and messages**
- File names have four digits, or more if there are over 9999 frames, so they always sort in order.
- A picture replaces any file of its name, whole or not at all, unless the power fails. A symbolic link of that name may stop the run with exit code 3.
- The command looks for an earlier run's pictures once all its own are saved, and warns if it can't list the folder.
- The warning about a comment inside a frame comes as soon as the input has been read without a mistake, so a run that's then refused or fails still gives it.
- A run asks for the folder only once its input is accepted. So one that's still reading keeps nobody out, and a mistake in the input is reported even if the folder is in use.
- A failed save gives exit code 3 even if the pipe is closed or the lines can't be written, and then has only its own message. Otherwise a closed pipe ends the command with SIGPIPE, once all is saved.

# Notes

## Open questions
None.

## Rules that always hold
1. The hue that I see is the angle of the interpolated value, so there's no false stripe where the phase wraps around.
2. A vortex is marked only in a cell that the phase winds around, a whole number of times that isn't zero.
3. Noise isn't marked: all four corners of a marked cell are above the noise floor.
4. The same probability is equally bright in every frame.
5. Every picture has the same legend, and a color in its wheel means what it means in the plot.
6. A contour is drawn only where the size crosses that contour's level. README.md says which size contours follow. Off the contours, they change no pixel.
7. If my input has a mistake, I'm told which line, and no picture is written.
8. No mark stands in a chain that winds both ways. README.md says what a chain is.
9. Every other cell that winds is marked, if its corners are above the noise floor and rounding can't explain it. With `--cores`, a core's charge may overrule its marks, as README.md says.
10. The printed line tells exactly the marks and cores in the picture.
11. Who reads the printed lines makes no difference to the pictures that are saved, or to the warnings and errors, apart from the one that says that the lines couldn't be written.
12. With `--cores`, inside any loop of clear sides that doesn't touch itself, the marks and the shown charges add up to the turns that the phase makes counterclockwise around it. README.md says what clear sides and cores are.
13. A mark that stays with `--cores` is one that I'd get without it, and never stands in a shown core.
14. A shown core's whole border is outlined. Its charge is written once beside that line, whole, and clear of the legend.
15. `--peak` never changes which marks and cores I get, or the printed lines.
16. With the same `--peak`, `--zoom` and `--contours`, a frame's plot is the same whatever other frames are in the run, apart from its marks and cores.
17. If two runs save in one folder, their saves never interleave, wherever the file system can tell.
18. A run that exits with 0 has saved every picture and written every line.

## Other rules
- The warning about a comment inside a frame comes as soon as the input has been read without a mistake, so a run that's then refused or fails still gives it.
- A pixel on the plot's right or bottom edge has no cell beyond it, so for contours it belongs to the cell whose side it's on.
- A cell that winds isn't marked if rounding to integers can explain it: each pair of its corners is less than half a unit, in each part, from a line through zero. That's what the nodes of a stationary state look like.
- A picture replaces any file of its name, whole or not at all, unless the power fails. A symbolic link of that name may stop the run with exit code 3. Nothing is ever removed, so if an earlier run's pictures are still in the folder once all are saved, the command warns about them. It warns too if it can't list the folder.
- A run asks for the folder only once its input is accepted. So one that's still reading keeps nobody out, and a mistake in the input is reported even if the folder is in use.
- If another folder takes the place of the one that a run is saving in, that run stops before its next save, with exit code 3.
- A failed save gives exit code 3 even if the pipe is closed or the lines can't be written, and then has only its own message. Otherwise a closed pipe ends the command with SIGPIPE, once all is saved.
- Marks aren't moved apart, so close ones can cover each other. Each is still counted.
- A core's line is yellow with a black edge, and passes under marks. A clear side between two cells of one core isn't part of its border.
- A core's label is on a black plate. It goes above the core, below it, to its right or to its left, wherever it covers the least of the marks, the lines and the earlier labels. It's on top of what it does cover, which is still counted.
- With `--cores`, a plot that's only a few pixels wide gets a wider gap before the legend, if its longest possible label needs that.
- If every sample is zero, the plots are black and the legend gives a peak size of 1, or the one that `--peak` sets.
- If any sample of the run is larger than `--peak`, full brightness stands for the peak or more, so every legend's bar ends in `PEAK+` in place of `PEAK`. There's no warning, and the plot flags nothing.
- File names have four digits, or more if there are over 9999 frames, so they always sort in order.

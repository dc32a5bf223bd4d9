# Notes

## Open questions
- SPEC.md gives no input format. This program reads text, as README.md describes, with 32-bit parts and one grid size for all frames. Does the course already have a format?
- A zero that falls exactly on a sample isn't marked, because that corner isn't above any noise floor. Nor is one exactly on a cell's side, where the phase jumps by half a turn and the cell has no whole-number winding. So a symmetric vortex at the center of a grid with an odd number of rows or columns gets no mark. Should a larger loop be tried there?

## Rules that always hold
1. The hue that I see is the angle of the interpolated value, so there's no false stripe where the phase wraps around.
2. A vortex is marked only in a cell that the phase winds around, a whole number of times that isn't zero.
3. Noise isn't marked: all four corners of a marked cell are above the noise floor.
4. The same probability is equally bright in every frame.
5. Every picture has the same legend, and a color in its wheel means what it means in the plot.
6. A contour is drawn only where the size crosses that contour's level.
7. If my input has a mistake, I'm told which line, and no picture is written.

## Other rules
- A cell that winds isn't marked if rounding to integers can explain it: each pair of its corners is within half a unit, in each part, of a line through zero. That's what the nodes of a stationary state look like.
- A picture replaces any file of its name, whole or not at all. Nothing is ever removed, so if a longer run left more pictures in the folder, the command warns about them.
- A cell has four corners, so it can show only one turn. A double or higher vortex shows as several marks or as none.
- The zoom stops at 1024, and a picture that would be wider or taller than PNG allows is refused with exit code 2.
- If every sample is zero, the plots are black and the legend gives a peak size of 1.
- File names have four digits, or more if there are over 9999 frames, so they always sort in order.

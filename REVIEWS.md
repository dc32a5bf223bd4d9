# Reviews

## 2027-01-09, at 304621b
**No bug found.**

### What I tried
- **Against a separate model,** written from README.md and NOTES.md: the printed lines of 3000 random runs, every plot pixel and contour of 1000 more, and the places of 150 marks. They had zeros on samples and sides, multiple vortices and the ends of the 32-bit range. The runs mixed `--peak`, `--floor`, `--zoom`, `--contours` and `--cores`. The lines matched exactly, and the colors to within 1.6 levels in 255.
- **The ticket's promises:** without `--peak`, 300 runs were byte for byte those of the build before it. With it, 200 plots were the same alone as beside other frames. Wrong values are refused. I didn't time the two builds.
- **Known answers:** the six examples on odd and even grids, m = 1 to 5, flattened vortices, and straight and ring-shaped nodes on moving waves.
- **Text:** CR LF, a byte-order mark, odd blanks, comments, fractions, numbers out of range, and the command's own output.
- **Files:** pipes, links, an input that's replaced or rewritten while it's read, a failed save, a kill while saving, and two runs at once.
- **Sizes:** 10001 frames, 2000 by 2000 of noise, 250000 cores, and strips of a million samples. Each took under 2 seconds.

### For the owner to decide
These aren't counted as bugs, but could hurt a user. Each exits with 0 and gives no warning, unless it says otherwise.

README.md or NOTES.md names these:
1. **Should the command say when the noise floor hides a vortex?** `--peak` makes it easier to meet. After a frame of size 30000, `-15,15 15,15` over `-15,-15 15,-15` with `--peak 20` is a bright vortex, and prints "no vortices".
2. **Should a low `--peak` raise the contours further?** The raise is at most 0.2% of the peak, which below 1000 may not clear the rounding. A rounded plane wave of size 20 with `--peak 100 --zoom 4` has false contours on a quarter of its pixels. So does one of size 802 with `--peak 4000`, on a third, since it's at a raised level.
3. **Should pixels above `--peak` be flagged?** That's NOTES.md's open question. Only the legend's `PEAK+` tells a clipped packet from one with a flat top.
4. **The limits that you settled earlier still stand.** The formulas are sampled from -4 to 4, and scaled to a peak of 30000.
   - sin(x + y + 1.5) exp(i(x - y)) on 64 by 64 gets a false ⊕. `--cores` keeps it, and prints "net charge +1".
   - (x + iy)(4x + 3y) exp(-r²/2) on 128 by 128 loses its real vortex. `--cores` prints "net charge 0", and doesn't say that a core was open.
   - (x + iy)³ exp(-r²/2) on 32 by 32 gets four ⊕ and a false ⊖. `--cores` rightly gives +3.
   - `beams` at 3000 samples has 10 of its 42 marks. `--cores` shows the other 32.
   - An input that's cut inside its last number, between frames or between the first frame's rows is painted as if it were whole.

They don't name these:

5. **Should two runs be kept out of one folder?** Two at once, one with `--peak 999`, left 20 pictures on one scale and 460 on the other.
6. **Should lost lines have a listed exit code?** With `> /dev/full`, the command says that it couldn't write its output, and exits with 101. README.md lists only 1, 2 and 3.
7. **Should a very long row be refused?** One row of 6 million samples took 23 seconds and 7.7 GB of memory, and made a picture of 3.3 GB. A million took 1.6 seconds and 680 MB.

# Wave Functions in Color
`wavecolor` paints complex-valued grids, with phase as hue and probability as brightness.

// Inputs that the tests of several subjects use.

pub type FrameCount = Int where 1 <= it <= 3

// Together, these rows are a vortex that winds counterclockwise.
pub const top_row = "-5,5 5,5\n"
pub const bottom_row = "-5,-5 5,-5\n"

// Hydrogen's 3p state has a vortex at its center, and a ring-shaped node around that.
pub const coarse_3p = """
  220,-220 277,-357 262,-472 177,-530 60,-541 -60,-541 -177,-530 -262,-472 -277,-357 -220,-220
  357,-277 393,-393 296,-414 138,-321 30,-212 -30,-212 -138,-321 -296,-414 -393,-393 -357,-277
  472,-262 414,-296 152,-152 -92,154 -84,419 84,419 92,154 -152,-152 -414,-296 -472,-262
  530,-177 321,-138 -154,92 -475,475 -261,784 261,784 475,475 154,92 -321,-138 -530,-177
  541,-60 212,-30 -419,84 -784,261 -402,402 402,402 784,261 419,84 -212,-30 -541,-60
  541,60 212,30 -419,-84 -784,-261 -402,-402 402,-402 784,-261 419,-84 -212,30 -541,60
  530,177 321,138 -154,-92 -475,-475 -261,-784 261,-784 475,-475 154,-92 -321,138 -530,177
  472,262 414,296 152,152 -92,-154 -84,-419 84,-419 92,-154 -152,152 -414,296 -472,262
  357,277 393,393 296,414 138,321 30,212 -30,212 -138,321 -296,414 -393,393 -357,277
  220,220 277,357 262,472 177,530 60,541 -60,541 -177,530 -262,472 -277,357 -220,220
  """

// The middles of these frames have charges of +2, +3, +2 and +1.
pub const multiple_vortices = """
  0,-50 -16,-30 -24,-10 -24,10 -16,30 0,50
  16,-30 0,-18 -8,-6 -8,6 0,18 16,30
  24,-10 8,-6 0,-2 0,2 8,6 24,10
  24,10 8,6 0,2 0,-2 8,-6 24,-10
  16,30 0,18 -8,6 -8,-6 0,-18 16,-30
  0,50 -16,30 -24,10 -24,-10 -16,-30 0,-50

  250,250 198,10 74,-110 -74,-110 -198,10 -250,250
  10,198 54,54 26,-18 -26,-18 -54,54 -10,198
  -110,74 -18,26 2,2 -2,2 18,26 110,74
  -110,-74 -18,-26 2,-2 -2,-2 18,-26 110,-74
  10,-198 54,-54 26,18 -26,18 -54,-54 -10,-198
  250,-250 198,-10 74,110 -74,110 -198,-10 -250,-250

  82,-517 -98,-329 -198,-141 -218,47 -158,235 -18,423
  230,-297 50,-189 -50,-81 -70,27 -10,135 130,243
  298,-77 118,-49 18,-21 -2,7 58,35 198,63
  286,143 106,91 6,39 -14,-13 46,-65 186,-117
  194,363 14,231 -86,99 -106,-33 -46,-165 94,-297
  22,583 -158,371 -258,159 -278,-53 -218,-265 -78,-477

  -5,5 -3,5 -1,5 1,5 3,5 5,5
  -5,3 -3,3 -1,3 1,3 3,3 5,3
  -5,1 -3,1 -1,1 1,1 3,1 5,1
  -5,-1 -3,-1 -1,-1 1,-1 3,-1 5,-1
  -5,-3 -3,-3 -1,-3 1,-3 3,-3 5,-3
  -5,-5 -3,-5 -1,-5 1,-5 3,-5 5,-5
  """

pub const mark_and_two_cores = """
  -85,-38 -92,8 -72,56 -28,87 23,88 63,66 85,32 90,-1 84,-22 76,-20 66,18 53,59
  -70,-57 -88,-7 -69,53 -12,86 47,75 82,35 88,-13 71,-52 42,-73 13,-66 0,0 18,66
  -39,-77 -75,-31 -62,46 9,79 68,49 85,-4 66,-54 20,-82 -29,-78 -65,-40 -60,30 -12,77
  18,-79 -30,-57 -41,26 40,49 77,5 69,-40 26,-72 -38,-68 -78,-27 -80,23 -51,67 -7,87
  73,-28 44,-19 0,0 40,-25 58,-45 48,-56 7,-52 -53,0 -62,48 -43,75 -13,88 19,89
  66,47 21,61 -45,17 -23,-59 19,-74 41,-63 47,-25 28,46 15,78 21,85 35,84 51,78
  20,84 -32,74 -75,18 -60,-52 -13,-82 32,-76 66,-43 79,8 74,43 71,56 72,58 77,54
  """

// Where the tests expect the parts of a picture, in pixels. These are written out, and not taken
// from the program, so that a test fails if a part moves.
import ./band { Color }

pub const margin = 24
pub const default_plot_side = 641  // for a frame of 2 by 2 samples

pub const letter_width = 10
pub const letter_height = 14
pub const letter_advance = 12

pub const core_color: Color = 0xff_ee_00

pub const legend_width = 280
pub const legend_height = 512
pub const legend_height_with_cores = 600

// The rest are counted from the legend's top left.
pub const wheel_x = 140
pub const wheel_y = 124
pub const wheel_radius = 84
pub const bar_top = 280
pub const bar_labels_top = 304
pub const peak_size_top = 338
pub const contour_step_top = 362
pub const plus_key_top = 438
pub const minus_key_top = 462
pub const noise_floor_top = 496
pub const border_key_top = 562
pub const charge_key_top = 586

// The legend's first column, in a picture with these rows.
pub fn legend_left(rows: [List<Color>]) -> Int { rows[0].size - margin - legend_width }

import ./helpers { frame_of }

expect default_floor(Scale.of([frame_of(1, [(3000, -4000)])])) == 5
expect default_floor(Scale.of([frame_of(1, [(999, 0)])])) == 0

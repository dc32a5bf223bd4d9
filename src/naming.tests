expect picture_name(0, 9999) == "frame-0001.png"
expect picture_name(0, 10_000) == "frame-00001.png"

expect is_leftover("frame-0001.png", 10_000) and not is_leftover("frame-00001.png", 10_000)
expect is_leftover("frame-10000.png", 9999) and not is_leftover("frame-9999.png", 9999)

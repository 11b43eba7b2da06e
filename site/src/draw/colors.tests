expect red_rgb == "255 125 110"

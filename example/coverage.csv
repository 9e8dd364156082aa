ra_min,ra_max,dec_min,dec_max
149.9,150.3,-30.2,-29.9
359.8,0.2,-45.2,-44.8

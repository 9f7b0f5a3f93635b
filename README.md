# complete

A Stet package that adds the rows a list should have had for every expected combination of keys.

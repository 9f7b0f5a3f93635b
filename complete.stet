// Adds the rows that a list should have had for every expected combination of keys.

pub module

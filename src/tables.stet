// Finds what holds a table's values under their headings.

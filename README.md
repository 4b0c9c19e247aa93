# shift

A Stet package that finds the kth smallest difference between two sorted arrays, without building the table of differences.

// Finds the kth smallest difference between two sorted groups of readings, without listing the
// differences.

pub module

// Says whether two samples differ, and which percentiles moved.

pub module

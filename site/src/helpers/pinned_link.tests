// A link to Tissue box No. 1 that has to go on working, as any that has been sent does. Soot is
// painted at (1, 1), and Tofu and Earl are crossed out of (3, 1).

// The last eight digits are from Python's zlib.crc32.
pub const pinned_marks = "40000000000000000c000000000000007b321962"

pub const pinned_link = "/?box=tissues&number=1&marks=" + pinned_marks

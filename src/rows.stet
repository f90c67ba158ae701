// Loops over short runs of bytes, such as paths, with vectors and no slow tail.
import masks

pub const row_size = 32

// Visits the start of each row of a run that's at least one row long. The last may overlap others.
pub inline fn each_row(size: Size, visit: fn(Int)) {
  require size >= row_size

  for at in 0..size - row_size by row_size { visit(at) }
  visit(size - row_size)
}

pub inline fn any(bytes: [u8], test: fn(u8) -> Bool) -> Bool {
  claim result == bytes.any(test)

  if bytes.size < row_size { return bytes.any(test) }
  var found: u32 = 0
  spec var done = 0
  each_row(bytes.size, at => {
    invariant at <= done <= bytes.size
    invariant if found == 0 {
      every i in 0..done { not test(bytes[i]) }
    } else {
      bytes.any(test)
    }

    spec done = at + row_size
    row = bytes[at..at + row_size]
    found |= masks.bitmask_x32(k => test(row[k]))
  })

  found != 0
}

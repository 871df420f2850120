const size = Resources { cpu: 8000, memory: 32_000 }

test "the share is taken of the whole machine, and the fixed part on top of it" {
  overhead = Overhead { fixed: Resources { cpu: 250, memory: 1000 }, share: 5 }
  expect overhead.room_in(size) == Resources { cpu: 7350, memory: 29_400 }
}

test "overhead that's larger than the machine leaves nothing" {
  overhead = Overhead { fixed: Resources { cpu: 9000, memory: 0 }, share: 0 }
  expect overhead.room_in(size) == Resources { cpu: 0, memory: 32_000 }
}

test "a need fits only if both of its resources do" {
  expect size.fits_in(size)
  expect not Resources { cpu: 8001, memory: 1 }.fits_in(size)
  expect not Resources { cpu: 1, memory: 32_001 }.fits_in(size)
}

import ./helpers { made_late, rose_across }

test "a dancer can only be as late as leaves her a count ahead of the next" {
  expect rose_across().with_late(1, 3).late == [0, 3]
  expect rose_across().with_late(1, each(4..=8)) fails CaughtUp { dancer: 1 }
  expect rose_across().with_late(2, 8).with_late(1, 8).late == [0, 8, 8]
}

test "nobody catches up with a late dancer by being less late, following closer or joining the file" {
  both = made_late(made_late(rose_across(), 3, 8), 2, 6)
  expect both.with_late(2, 3).late == [0, 6, 3]
  expect both.with_late(2, 2) fails CaughtUp { dancer: 1 }
  expect both.with_dancers(4) fails CaughtUp { dancer: 2 }
  expect both.with_spacing(9).with_dancers(4).late == [0, 6, 8]

  one = made_late(rose_across(), 2, 2)
  expect one.with_spacing(3).late == [0, 2]
  expect one.with_spacing(2) fails CaughtUp { dancer: 1 }
}

test "a file whose late dancer is cut or set back to 0 is as if she had never been late" {
  file = made_late(rose_across(), 3, 8)
  expect file.with_dancers(2).with_dancers(3) == rose_across()
  expect file.with_late(2, 0) == rose_across()
  expect made_late(file, 2, 1).with_dancers(2).late == [0, 1]
}

test "nobody's late in a mirror image" {
  expect made_late(rose_across(), 3, 8).mirrored(:gold) == rose_across().mirrored(:gold)
}

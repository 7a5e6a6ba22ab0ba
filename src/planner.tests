import ./manifest { Priority }
import ./model { best_set, drivers_from, Few, Sketch, Small }

fn new_driver(name: Str, size: ByteCount, priority: Priority, conflicts: [Str] = []) -> Driver {
  Driver { name, size, priority, conflicts: conflicts.map(other => DriverName(other)) }
}

// Describes a plan in one line, with the chosen drivers first.
fn outcome(partition_size: ByteCount, block_size: BlockSize, take drivers: List<Driver>) -> Text {
  made = plan(Manifest { partition_size, block_size, drivers })
  reasons = made.left_out.map(out => match out.reason {
    :too_big => "{out.driver.name} is too big"
    :conflict(rival) => "{out.driver.name} conflicts with {rival}"
    :outranked(room) => "{out.driver.name} found {room} free"
  })

  (made.chosen.map(driver => "{driver.name}") + reasons).join(", ")
}

test "sizes are rounded up to whole blocks" {
  for (size, rounded) in [(0, 0), (1, 512), (511, 512), (512, 512), (513, 1024)] {
    expect rounded_size(new_driver("a", size, 0), 512) == rounded
  }

  expect outcome(1024, 512, [new_driver("a", 513, 2), new_driver("b", 1, 1)]) == "a, b found 0 free"
}

test "the partition's last, partial block can't be used" {
  expect outcome(1000, 512, [new_driver("a", 600, 1)]) == "a is too big"
  expect outcome(100, 512, [new_driver("a", 1, 1), new_driver("b", 0, 0)]) == "b, a is too big"
}

test "one higher driver beats several lower ones, and what's left is still used" {
  drivers = [
    new_driver("b", 5, 8),
    new_driver("c", 5, 8),
    new_driver("a", 6, 9),
    new_driver("d", 4, -1),
  ]
  expect outcome(10, 1, drivers) == "a, d, b found 4 free, c found 4 free"
}

test "a conflict counts whichever driver declares it" {
  expect outcome(9, 1, [new_driver("a", 1, 2, ["b"]), new_driver("b", 1, 1)])
    == "a, b conflicts with a"
  expect outcome(9, 1, [new_driver("a", 1, 2), new_driver("b", 1, 1, ["a"])])
    == "a, b conflicts with a"
}

test "a driver that's left out keeps nothing else out" {
  drivers = [new_driver("a", 1, 3, ["b"]), new_driver("b", 1, 2, ["c"]), new_driver("c", 1, 1)]
  expect outcome(9, 1, drivers) == "a, c, b conflicts with a"
}

test "too big comes before a conflict, and a conflict before being outranked" {
  drivers = [new_driver("a", 9, 3, ["b", "c"]), new_driver("b", 10, 2), new_driver("c", 1, 1)]
  expect outcome(9, 1, drivers) == "a, b is too big, c conflicts with a"
}

test "a lower driver is never given as the reason" {
  drivers = [new_driver("a", 6, 3), new_driver("b", 6, 2, ["c"]), new_driver("c", 1, 1)]
  expect outcome(9, 1, drivers) == "a, c, b found 3 free"
}

test "a tie goes to the smaller rounded size, and then to the name" {
  drivers = [new_driver("a", 6, 1), new_driver("b", 5, 1), new_driver("c", 5, 1)]
  expect outcome(10, 1, drivers) == "b, c, a found 0 free"
  expect outcome(8, 8, [new_driver("b", 1, 1), new_driver("a", 7, 1)]) == "a, b found 0 free"
}

// NOTES.md has this rule.
test "the first of tied drivers is chosen even if it keeps out two of its own priority" {
  drivers = [new_driver("a", 1, 5, ["b", "c"]), new_driver("b", 2, 5), new_driver("c", 2, 5)]
  expect outcome(9, 1, drivers) == "a, b conflicts with a, c conflicts with a"
}

test "no drivers, and the largest numbers" {
  expect outcome(0, 1, []) == ""
  most = 1_000_000_000_000_000
  drivers = [new_driver("a", most, most), new_driver("b", 1, -most)]
  expect outcome(most, most - 1, drivers) == "b, a is too big"
}

test "the plan is the best of all the sets that could ship" (
  sketches: [Sketch],
  room: Small,
  block: Few,
) {
  manifest = Manifest {
    partition_size: 2 * room,
    block_size: block + 1,
    drivers: drivers_from(sketches),
  }

  expect plan(manifest).chosen.sorted_by(driver => driver.name[..]) == best_set(manifest)
}

test "the order of the team's list doesn't matter" (sketches: [Sketch], room: Small, block: Few) {
  manifest = Manifest {
    partition_size: 2 * room,
    block_size: block + 1,
    drivers: drivers_from(sketches),
  }

  expect plan(manifest) == plan(Manifest { ..manifest, drivers: manifest.drivers.reversed() })
}

import ./driver_helpers { library, new_driver }
import ./model { best_set, drivers_from, Few, Sketch, Small }

// Describes a plan in one line, with the chosen drivers first.
fn outcome(
  partition_size: ByteCount,
  block_size: BlockSize,
  take drivers: List<Driver>,
  without: [Text] = [],
) -> Text {
  made = plan(Manifest { partition_size, block_size, drivers }, without)
  var chosen = List<Text>(), reasons = List<Text>()
  for at, driver in made.drivers {
    name = driver.name
    match made.outcomes[at] {
      :chosen(turn) if turn == at => chosen.push(name)
      :chosen(turn) => chosen.push("{name} for {made.drivers[turn].name}")
      :left_out(:excluded) => reasons.push("{name} is excluded")
      :left_out(:not_needed) => reasons.push("{name} isn't needed")
      :left_out(:needs_excluded(member)) => reasons.push("{name} lacks {made.drivers[member].name}")
      :left_out(:too_big(_)) => reasons.push("{name} is too big")
      :left_out(:conflict(member, rival)) => {
        whose: Text = if member == at { "" } else { "'s {made.drivers[member].name}" }
        reasons.push("{name}{whose} conflicts with {made.drivers[rival].name}")
      }
      :left_out(:outranked(_, room)) => reasons.push("{name} found {room} free")
    }
  }

  (chosen + reasons).join(", ")
}

test "sizes are rounded up to whole blocks" {
  for (size, rounded) in [(0, 0), (1, 512), (511, 512), (512, 512), (513, 1024)] {
    expect rounded_size(new_driver("a", size, 0), 512) == rounded
  }

  expect outcome(1024, 512, [new_driver("a", 513, 2), new_driver("b", 1, 1)]) == "a, b found 0 free"
}

test "the partition's last, partial block can't be used" {
  expect outcome(1000, 512, [new_driver("a", 600, 1)]) == "a is too big"
  expect outcome(100, 512, [new_driver("a", 1, 1), new_driver("b", 0, 0)]) == "b, a is too big"
}

test "one higher driver beats several lower ones, and what's left is still used" {
  drivers = [
    new_driver("b", 5, 8),
    new_driver("c", 5, 8),
    new_driver("a", 6, 9),
    new_driver("d", 4, -1),
  ]
  expect outcome(10, 1, drivers) == "a, d, b found 4 free, c found 4 free"
}

test "a conflict counts whichever driver declares it" {
  expect outcome(9, 1, [new_driver("a", 1, 2, conflicts: ["b"]), new_driver("b", 1, 1)])
    == "a, b conflicts with a"
  expect outcome(9, 1, [new_driver("a", 1, 2), new_driver("b", 1, 1, conflicts: ["a"])])
    == "a, b conflicts with a"
}

test "a driver that's left out keeps nothing else out" {
  drivers = [
    new_driver("a", 1, 3, conflicts: ["b"]),
    new_driver("b", 1, 2, conflicts: ["c"]),
    new_driver("c", 1, 1),
  ]
  expect outcome(9, 1, drivers) == "a, c, b conflicts with a"
}

test "too big comes before a conflict, and a conflict before being outranked" {
  drivers = [
    new_driver("a", 9, 3, conflicts: ["b", "c"]),
    new_driver("b", 10, 2),
    new_driver("c", 1, 1),
  ]
  expect outcome(9, 1, drivers) == "a, b is too big, c conflicts with a"
}

test "a lower driver is never given as the reason" {
  drivers = [new_driver("a", 6, 3), new_driver("b", 6, 2, conflicts: ["c"]), new_driver("c", 1, 1)]
  expect outcome(9, 1, drivers) == "a, c, b found 3 free"
}

test "a tie goes to the smaller rounded size, and then to the name" {
  drivers = [new_driver("a", 6, 1), new_driver("b", 5, 1), new_driver("c", 5, 1)]
  expect outcome(10, 1, drivers) == "b, c, a found 0 free"
  expect outcome(8, 8, [new_driver("b", 1, 1), new_driver("a", 7, 1)]) == "a, b found 0 free"
}

// NOTES.md has this rule.
test "the first of tied drivers is chosen even if it keeps out two of its own priority" {
  drivers = [
    new_driver("a", 1, 5, conflicts: ["b", "c"]),
    new_driver("b", 2, 5),
    new_driver("c", 2, 5),
  ]
  expect outcome(9, 1, drivers) == "a, b conflicts with a, c conflicts with a"
}

// NOTES.md has this rule.
test "tied drivers rank by their own size, so a small one with a large need keeps out several" {
  gpu = new_driver("gpu", 10, 5, needs: ["firmware"])
  firmware = library(new_driver("firmware", 80, 1))
  expect outcome(100, 10, [new_driver("a", 20, 5), new_driver("b", 20, 5), gpu, firmware])
    == "gpu, firmware for gpu, a found 10 free, b found 10 free"
}

// Plans from before there were needs named these rivals.
test "of several rivals, it names the last to declare the conflict, or else the first it lists" {
  (a, b, c) = (new_driver("a", 1, 4), new_driver("b", 1, 3), new_driver("c", 1, 2))
  d = new_driver("d", 1, 1, conflicts: ["b", "c", "a"])
  expect outcome(9, 1, [a, b, c, d]) == "a, b, c, d conflicts with b"
  expect outcome(9, 1, [
    new_driver("a", 1, 4, conflicts: ["d"]),
    b,
    new_driver("c", 1, 2, conflicts: ["d"]),
    d,
  ]) == "a, b, c, d conflicts with c"
}

test "a library keeps its own rank, and ships only once a chosen driver needs it" {
  core = library(new_driver("core", 1, 9, conflicts: ["b"]))
  a = new_driver("a", 1, 1, needs: ["core"])
  expect outcome(9, 1, [core, a]) == "core for a, a"
  expect outcome(9, 1, [core, a, new_driver("b", 1, 5)])
    == "b, core isn't needed, a's core conflicts with b"
}

test "libraries that need each other don't ship for each other's sake" {
  a = library(new_driver("a", 1, 2, needs: ["b"]))
  b = library(new_driver("b", 1, 1, needs: ["a"]))
  expect outcome(9, 1, [a, b]) == "a isn't needed, b isn't needed"
  expect outcome(0, 1, [a, b]) == "a isn't needed, b isn't needed"
}

test "a driver's own conflict comes before that of one it needs, even one that ranks ahead" {
  drivers = [
    new_driver("a", 1, 9, conflicts: ["c"]),
    new_driver("b", 1, 8, conflicts: ["d"]),
    new_driver("c", 1, 7),
    new_driver("d", 1, 6, needs: ["c"]),
  ]
  expect outcome(9, 1, drivers) == "a, b, c conflicts with a, d conflicts with b"
}

test "a group is too big by its whole size, even if some of it is chosen" {
  drivers = [new_driver("core", 6, 9), new_driver("a", 4, 1, needs: ["core", "core"])]
  expect outcome(9, 1, drivers) == "core, a is too big"
  expect outcome(10, 1, drivers) == "core, a"
}

test "an excluded driver takes no room, keeps no rival out and brings nothing in" {
  drivers = [
    new_driver("a", 6, 9, conflicts: ["b"], needs: ["core", "fw"]),
    new_driver("b", 7, 8),
    library(new_driver("core", 1, 2)),
    new_driver("fw", 2, 1),
  ]
  expect outcome(9, 1, drivers) == "a, core for a, fw for a, b conflicts with a"
  expect outcome(9, 1, drivers, ["a"]) == "b, fw, a is excluded, core isn't needed"
}

test "being excluded comes before every other reason" {
  drivers = [
    new_driver("a", 9, 9),
    library(new_driver("b", 1, 8)),
    new_driver("c", 10, 7),
    new_driver("d", 0, 6, conflicts: ["a"]),
    new_driver("e", 1, 5, needs: ["b"]),
    new_driver("f", 1, 4),
  ]
  expect outcome(9, 1, drivers, ["f", "e", "d", "c", "b"])
    == "a, b is excluded, c is excluded, d is excluded, e is excluded, f is excluded"
}

test "an excluded driver is never brought in, so those that need it stay out" {
  core = new_driver("core", 0, each(9, 0))
  drivers = [
    new_driver("a", 1, 5, needs: ["b"]),
    new_driver("b", 1, 4, needs: ["core"]),
    each(core, library(core), Driver { ..core, needs: ["a"] }),
  ]
  expected = if core.priority == 9 {
    "core is excluded, a lacks core, b lacks core"
  } else {
    "a lacks core, b lacks core, core is excluded"
  }

  // That's the reason even if their groups are too big.
  expect outcome(each(9, 0), 1, drivers, ["core"]) == expected
}

test "of several excluded drivers that it needs, it names the one that ranks first" {
  drivers = [
    new_driver("a", 1, 9, needs: ["lib", "b"]),
    library(new_driver("lib", 1, 3, needs: ["c"])),
    new_driver("c", 1, 2),
    new_driver("b", 1, 1),
  ]
  expect outcome(9, 1, drivers, ["b", "c"])
    == "a lacks c, lib isn't needed, c is excluded, b is excluded"
}

test "no drivers, and the largest numbers" {
  expect outcome(0, 1, []) == ""
  most = 1_000_000_000_000_000
  drivers = [new_driver("a", most, most), new_driver("b", 1, -most)]
  expect outcome(most, most - 1, drivers) == "b, a is too big"
}

test "the plan is the best of all the sets that could ship" (
  sketches: [Sketch],
  room: Small,
  block: Few,
) {
  manifest = Manifest {
    partition_size: 2 * room,
    block_size: block + 1,
    drivers: drivers_from(sketches),
  }

  made = plan(manifest)
  var chosen = List<Driver>()
  for at, driver in made.drivers {
    if made.is_marked_chosen(at) { chosen.push(driver) }
  }

  expect chosen.sorted_by(driver => driver.name[..]) == best_set(manifest)
}

test "the order of the team's list doesn't matter" (sketches: [Sketch], room: Small, block: Few) {
  manifest = Manifest {
    partition_size: 2 * room,
    block_size: block + 1,
    drivers: drivers_from(sketches),
  }

  expect plan(manifest) == plan(Manifest { ..manifest, drivers: manifest.drivers.reversed() })
}

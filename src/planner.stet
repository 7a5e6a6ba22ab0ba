// Chooses the drivers for a partition.
//
// A higher-priority driver beats every combination of lower ones, so there's nothing to search for:
// go through the drivers from the highest down, and take each one that can join those taken so far.
import ./manifest { BlockSize, ByteCount, Driver, DriverName, Manifest }

pub type Reason =
  | too_big               // It wouldn't fit even in the empty partition.
  | conflict(DriverName)  // It can't ship with this chosen driver, which ranks ahead of it.
  | outranked(ByteCount)  // The chosen drivers that rank ahead of it left only this much room.

pub data LeftOut { driver: Driver, reason: Reason }

pub data Plan { chosen: List<Driver>, left_out: List<LeftOut>, free: ByteCount }

pub fn rounded_size(driver: Driver, block_size: BlockSize) -> Int {
  // It's the smallest multiple of the block size that's at least the driver's size.
  claim result % block_size == 0 and result - block_size < driver.size <= result

  driver.size.round_up(block_size)
}

// Whether `a` ranks ahead of `b`, or level with it, which only a driver of the same name does.
//
// Among equal priorities the smaller goes first, which fits the most of them unless some conflict.
// The name settles the rest, so that the order of the team's list never matters.
spec fn ranks_ahead(a: Driver, b: Driver, block_size: BlockSize) -> Bool {
  if a.priority != b.priority { return a.priority > b.priority }
  (a_size, b_size) = (rounded_size(a, block_size), rounded_size(b, block_size))
  if a_size != b_size { a_size < b_size } else { a.name <= b.name }
}

spec fn is_ranked(drivers: [Driver], block_size: BlockSize) -> Bool {
  every later in 0..drivers.size {
    every earlier in 0..later { ranks_ahead(drivers[earlier], drivers[later], block_size) }
  }
}

fn ranked(drivers: [Driver], block_size: BlockSize) -> List<Driver> {
  claim is_permutation(result, drivers)
  claim is_ranked(result, block_size)

  drivers.sorted_by(driver => (-driver.priority, rounded_size(driver, block_size), driver.name[..]))
}

// The drivers chosen so far, arranged for finding a conflict without visiting each of them.
type Conflicts {
  chosen: Set<DriverName> = Set(),
  // for each name, a chosen driver that declares it
  barred_by: Map<DriverName, DriverName> = Map(),
  drivers: ProofOnly<List<Driver>> = proof_only([]),
}
  claim every driver in @drivers { @chosen.has(driver.name) }
  claim every driver in @drivers {
    every name in driver.conflicts { @barred_by.has(name) }
  }
  claim every name in @chosen {
    any driver in @drivers { driver.name == name }
  }
  claim every name, rival in @barred_by {
    any driver in @drivers { driver.name == rival and driver.conflicts.has(name) }
  }

fn Conflicts.add(edit self, driver: Driver) {
  claim @drivers == old @drivers + [driver]

  @drivers = proof_only(@drivers + [driver])
  @chosen.add(driver.name)
  for name in driver.conflicts { @barred_by[name] = driver.name }
}

// Returns the name of a chosen driver that this one can't ship with.
fn Conflicts.rival_of(self, driver: Driver) -> DriverName? {
  claim match result {
    some(name) => any rival in @drivers { rival.name == name and are_in_conflict(rival, driver) }
    none => every other in @drivers { not are_in_conflict(other, driver) }
  }

  if @barred_by.get(driver.name) is some(rival) { return rival }
  driver.conflicts.first_where(name => @chosen.has(name))
}

spec fn are_in_conflict(a: Driver, b: Driver) -> Bool {
  a.conflicts.has(b.name) or b.conflicts.has(a.name)
}

spec fn are_compatible(drivers: [Driver]) -> Bool {
  every later in 0..drivers.size {
    every earlier in 0..later { not are_in_conflict(drivers[earlier], drivers[later]) }
  }
}

// The room that the chosen drivers would leave if all those below `priority` were taken out.
spec fn room_at(priority: Int, chosen: [Driver], manifest: Manifest) -> Int {
  manifest.partition_size - chosen.sum(driver => {
    if driver.priority >= priority { rounded_size(driver, manifest.block_size) } else { 0 }
  })
}

// The room that's left by the chosen drivers that rank ahead of this one.
spec fn room_for(driver: Driver, chosen: [Driver], manifest: Manifest) -> Int {
  block_size = manifest.block_size
  manifest.partition_size - chosen.sum(each => {
    if ranks_ahead(each, driver, block_size) { rounded_size(each, block_size) } else { 0 }
  })
}

spec fn keeps_out(rival: Driver, driver: Driver, block_size: BlockSize) -> Bool {
  ranks_ahead(rival, driver, block_size) and are_in_conflict(rival, driver)
}

// The reason is true, and it's the first that applies of too big, a conflict and being outranked.
spec fn has_right_reason(out: LeftOut, chosen: [Driver], manifest: Manifest) -> Bool {
  size = rounded_size(out.driver, manifest.block_size)
  match out.reason {
    :too_big => size > manifest.partition_size
    :conflict(name) => size <= manifest.partition_size and any rival in chosen {
      rival.name == name and keeps_out(rival, out.driver, manifest.block_size)
    }
    :outranked(room) => room == room_for(out.driver, chosen, manifest)
      and room < size <= manifest.partition_size
      and every other in chosen { not keeps_out(other, out.driver, manifest.block_size) }
  }
}

pub fn plan(manifest: Manifest) -> Plan {
  // The chosen drivers fit, since `free` can't be negative, and no two of them conflict.
  claim result.chosen.sum(driver => rounded_size(driver, manifest.block_size)) + result.free
    == manifest.partition_size
  claim are_compatible(result.chosen)

  // Each driver is either chosen or left out, once, and is given the right reason.
  claim is_permutation(result.chosen + result.left_out.map(out => out.driver), manifest.drivers)
  claim every out in result.left_out { has_right_reason(out, result.chosen, manifest) }

  // Both lists are in order of rank.
  claim is_ranked(result.chosen, manifest.block_size)
  claim is_ranked(result.left_out.map(out => out.driver), manifest.block_size)

  // Whatever the reason says, a driver that's left out couldn't be added, even by giving up every
  // lower-priority driver for it.
  claim every out in result.left_out {
    rounded_size(out.driver, manifest.block_size)
        > room_at(out.driver.priority, result.chosen, manifest)
      or any rival in result.chosen {
        rival.priority >= out.driver.priority and are_in_conflict(rival, out.driver)
      }
  }

  var chosen = List<Driver>(), left_out = List<LeftOut>(), conflicts = Conflicts {}
  var free: ByteCount = manifest.partition_size
  in_order = ranked(manifest.drivers, manifest.block_size)
  for at, driver in in_order {
    invariant chosen.sum(each => rounded_size(each, manifest.block_size)) + free
      == manifest.partition_size
    invariant are_compatible(chosen)  // A driver joins only if it has no rival among them.
    invariant conflicts.drivers == chosen
    invariant is_permutation(chosen + left_out.map(out => out.driver), in_order[..at])
    invariant every out in left_out { has_right_reason(out, chosen, manifest) }
    invariant every later in at..in_order.size {
      every each in chosen { ranks_ahead(each, in_order[later], manifest.block_size) }
    }

    invariant every later in at..in_order.size {
      every out in left_out {
        ranks_ahead(out.driver, in_order[later], manifest.block_size)
      }
    }

    invariant every out in left_out {
      if out.reason is :outranked(room) { free <= room }
    }

    size = rounded_size(driver, manifest.block_size)
    if size > manifest.partition_size {
      left_out.push(LeftOut { driver, reason: :too_big })
    } else if conflicts.rival_of(driver) is some(rival) {
      left_out.push(LeftOut { driver, reason: :conflict(rival) })
    } else if size > free {
      left_out.push(LeftOut { driver, reason: :outranked(free) })
    } else {
      chosen.push(driver)
      conflicts.add(driver)
      free -= size
    }
  }

  Plan { chosen, left_out, free }
}

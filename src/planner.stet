// Chooses the drivers for a partition.
//
// A higher-priority driver beats every combination of lower ones, so there's nothing to search for:
// go through the drivers from the highest down, and take each one that can join those taken so far.
import ./manifest { BlockSize, ByteCount, Driver, DriverName, Manifest }

pub type Reason =
  | too_big               // It wouldn't fit even in the empty partition.
  | conflict(DriverName)  // It can't ship with this chosen driver, which ranks ahead of it.
  | outranked(ByteCount)  // The chosen drivers that rank ahead of it left only this much room.

pub data LeftOut { driver: Driver, reason: Reason }

// Both lists are in order of rank.
pub data Plan { chosen: List<Driver>, left_out: List<LeftOut>, free: ByteCount }

pub fn rounded_size(driver: Driver, block_size: BlockSize) -> Int {
  driver.size.round_up(block_size)
}

// Among equal priorities the smaller goes first, which fits the most of them. The name settles the
// rest, so that the order of the team's list never matters.
fn ranked(drivers: [Driver], block_size: BlockSize) -> List<Driver> {
  drivers.sorted_by(driver => (-driver.priority, rounded_size(driver, block_size), driver.name[..]))
}

// The drivers chosen so far, arranged for finding a conflict without visiting each of them.
type Conflicts {
  chosen: Set<Text> = Set(),
  barred_by: Map<Text, DriverName> = Map(),  // for each name, a chosen driver that declares it
}

fn Conflicts.add(edit self, driver: Driver) {
  @chosen.add(driver.name)
  for name in driver.conflicts { @barred_by[name] = driver.name }
}

// Returns the name of a chosen driver that this one can't ship with.
fn Conflicts.rival_of(self, driver: Driver) -> DriverName? {
  if @barred_by.get(driver.name) is some(rival) { return rival }
  driver.conflicts.first_where(name => @chosen.has(name))
}

pub fn plan(manifest: Manifest) -> Plan {
  var chosen = List<Driver>(), left_out = List<LeftOut>(), conflicts = Conflicts {}
  var free: ByteCount = manifest.partition_size
  for driver in ranked(manifest.drivers, manifest.block_size) {
    size = rounded_size(driver, manifest.block_size)
    if size > manifest.partition_size {
      left_out.push(LeftOut { driver, reason: :too_big })
    } else if conflicts.rival_of(driver) is some(rival) {
      left_out.push(LeftOut { driver, reason: :conflict(rival) })
    } else if size > free {
      left_out.push(LeftOut { driver, reason: :outranked(free) })
    } else {
      chosen.push(driver)
      conflicts.add(driver)
      free -= size
    }
  }

  Plan { chosen, left_out, free }
}

// What a team states: its boot partition, and the drivers that compete for it.
import error
import json { Json }
import ./groups
import ./refusals { bad_field }

// A petabyte. Rounded up to a block it stays below 2^53, so every JSON reader gets it exactly.
const max_bytes = 1_000_000_000_000_000
const max_priority = 1_000_000_000_000_000

pub type ByteCount = Int where 0 <= it <= max_bytes
pub type BlockSize = Int where 1 <= it <= max_bytes
pub type Priority = Int where -max_priority <= it <= max_priority
pub type DriverName = Text where 1 <= it.size <= 200

// A larger `priority` is a higher one. A conflict counts whichever of the two drivers declares it.
pub data Driver {
  name: DriverName,
  size: ByteCount,
  priority: Priority,
  conflicts: List<DriverName> = [],
  // These two are optional so that a manifest that doesn't use them reads back without them.
  needs: List<DriverName>? = none,
  only_if_needed: Bool? = none,
}

pub Driver is Json { null_is_none = false }

// The drivers that it needs directly.
pub fn Driver.needed_names(self) -> [DriverName] {
  claim every name: DriverName {
    result.has(name) == (@needs is some(names) and names.has(name))
  }

  claim result.size == (@needs?.size else 0)

  if @needs is some(names) { names } else { [] }
}

pub fn Driver.is_only_if_needed(self) -> Bool {
  claim result == (@only_if_needed else false)

  @only_if_needed == some(true)
}

pub data Manifest is Json {
  partition_size: ByteCount,
  block_size: BlockSize,
  drivers: List<Driver>,
}

// These bound the memory that a manifest takes in use, which the size of its JSON alone wouldn't.
const max_drivers = 10_000
const max_conflicts = 50_000
const max_needs = 50_000

const max_group = 100

// No name is listed twice, and each conflict and each need names another driver in the list.
pub spec fn Manifest.has_sound_names(self) -> Bool {
  (every later in 0..@drivers.size {
    every earlier in 0..later { @drivers[earlier].name != @drivers[later].name }
  })
    and every driver in @drivers {
      (every name in driver.conflicts { @lists_another(driver, name) })
        and every name in driver.needed_names() { @lists_another(driver, name) }
    }
}

spec fn Manifest.lists_another(self, driver: Driver, name: Str) -> Bool {
  name != driver.name and any other in @drivers { other.name == name }
}

// The most JSON that a manifest may have, as it's sent and as it reads back. That's 1 MB, and room
// for the empty `conflicts` that a reply adds to each driver.
pub const max_json_bytes = 1_150_000

// The counts are written out again, so that a slip in a constant doesn't change the claim too.
spec fn Manifest.meets_requirements(self) -> Bool {
  @has_sound_names()
    and @drivers.size <= 10_000
    and @drivers.sum(driver => driver.conflicts.size) <= 50_000
    and @drivers.sum(driver => driver.needed_names().size) <= 50_000
    and has_sound_groups(@drivers)
    and json.encode(self).size <= max_json_bytes  // Whoever reads it can send it back.
}

spec fn has_sound_groups(drivers: [Driver]) -> Bool {
  opaque
  groups.are_free_of_conflicts(drivers)
    and every at in 0..drivers.size { groups.group_of(drivers, at).size <= 100 }
}

// Fails with 400 and the field at fault, or with 413 if it would read back too large to be sent
// again.
pub fn Manifest.validate(self) {
  claim succeeds == @meets_requirements()

  validate_counts(@drivers)
  @validate_names()
  if count_needs(@drivers) > 0 {
    validate_groups(@drivers)
  } else {
    proof groups.are_single_without_needs(@drivers)
  }

  @validate_json_size()
}

fn validate_counts(drivers: [Driver]) {
  if drivers.size > max_drivers { fail bad_field("drivers", "can have at most 10,000 drivers") }

  if drivers.sum(driver => driver.conflicts.size) > max_conflicts {
    fail bad_field("drivers", "can declare at most 50,000 conflicts in all")
  }

  if count_needs(drivers) > max_needs {
    fail bad_field("drivers", "can declare at most 50,000 needs in all")
  }
}

fn count_needs(drivers: [Driver]) -> Int { drivers.sum(driver => driver.needed_names().size) }

// A conflict with an unlisted driver is refused because it may be a typo, which would let the two
// ship together.
fn Manifest.validate_names(self) {
  claim succeeds == @has_sound_names()

  var names = Set<Text>()
  for at, driver in @drivers {
    invariant every name in names {
      any earlier in 0..at { @drivers[earlier].name == name }
    }

    invariant every earlier in 0..at { names.has(@drivers[earlier].name) }
    invariant every later in 0..at {
      every earlier in 0..later { @drivers[earlier].name != @drivers[later].name }
    }

    if names.has(driver.name) { fail bad_field("drivers[{at}].name", "is listed twice") }
    names.add(driver.name)
  }

  for at, driver in @drivers {
    if driver.conflicts.find_where(name => name == driver.name or not names.has(name))
        is some(bad) {
      fail names_no_other_driver("drivers[{at}].conflicts[{bad}]")
    }

    if driver.needed_names().find_where(name => name == driver.name or not names.has(name))
        is some(bad) {
      fail names_no_other_driver("drivers[{at}].needs[{bad}]")
    }
  }
}

fn names_no_other_driver(field: Str) -> error.Error {
  bad_field(field, "has to name another driver in the list")
}

// Fails for the first driver whose group is too large, or has two drivers that conflict.
fn validate_groups(drivers: [Driver]) {
  claim succeeds == has_sound_groups(drivers)

  found = groups.find(drivers, most: max_group + 1)
  first_clash = groups.first_clash(drivers, found)
  for at, group in found {
    invariant every earlier in 0..at { groups.group_of(drivers, earlier).size <= 100 }
    invariant if first_clash is some(clash) { at <= clash.at }

    if group.size > max_group {
      fail bad_field("drivers[{at}].needs", "makes a group of more than 100 drivers")
    }

    if first_clash is some(clash) and clash.at == at {
      (declarer, rival) = (drivers[clash.declarer], drivers[clash.rival])
      fail refusals.rivals_in_group("drivers[{at}].needs", declarer.name, rival.name)
    }
  }

  prove every at in 0..drivers.size {
    every a in 0..drivers.size {
      every b in 0..drivers.size {
        if groups.is_in_group(drivers, at, a) and groups.is_in_group(drivers, at, b) {
          not drivers[a].conflicts.has(drivers[b].name)
        }
      }
    }
  } by {
    groups.has_members(drivers, at)
  }
}

fn Manifest.validate_json_size(self) {
  if json.encode(self).size > max_json_bytes {
    fail error.new(413, "The manifest would read back as more than 1.15 MB.", code: "too_large")
  }
}

pub fn Manifest.is_valid(self) -> Bool {
  claim result == @meets_requirements()

  @validate() catch _ { return false }
  true
}

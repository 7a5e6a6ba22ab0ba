// A driver's group is itself and all that it needs, directly or through others.
import bitset { BitSet }
import ./links { Links }
import ./manifest { Driver }

// Whether `driver` needs `other` by a chain of at most this many needs.
spec fn needs_within(drivers: [Driver], steps: Int, driver: Driver, other: Driver) -> Bool {
  decreases steps

  steps > 0 and any next in drivers {
    driver.needed_names().has(next.name)
      and (next == other or needs_within(drivers, steps - 1, next, other))
  }
}

spec data Steps { count: Int }

pub spec fn depends_on(drivers: [Driver], driver: Driver, other: Driver) -> Bool {
  any steps: Steps { needs_within(drivers, steps.count, driver, other) }
}

// `at` and `member` are positions in the list.
pub spec fn is_in_group(drivers: [Driver], at: Int, member: Int) -> Bool {
  0 <= at < drivers.size
    and 0 <= member < drivers.size
    and (member == at or depends_on(drivers, drivers[at], drivers[member]))
}

pub spec fn group_of(drivers: [Driver], at: Int) -> [Int] {
  range_list(0, drivers.size).filter(member => is_in_group(drivers, at, member))
}

// Returns each driver's group, as ascending positions. One that has over `most` is cut to that
// many.
//
// A search from each driver could follow the same thousands of needs each time. This goes the other
// way, from each member to the drivers that need it, and so follows each need at most `most` times.
pub fn find(drivers: [Driver], most: Size) -> Links {
  claim result.size == drivers.size
  claim every at in 0..drivers.size { result[at] == group_of(drivers, at).first_items(most) }

  dependents = links.naming(drivers, drivers.map(driver => driver.needed_names()))
  var groups = List.filled(drivers.size, List<Int>())
  for member in 0..drivers.size { add_member(edit groups, member, dependents, most) }
  groups
}

// It can stop at a full group, since the groups of that driver's dependents are full too.
fn add_member(edit groups: Links, member: Int, dependents: [List<Int>], most: Size) {
  var waiting: List<Int> = [member]
  while waiting.pop() is some(at) {
    if groups[at].size >= most or groups[at].last() == member { continue }
    groups[at].push(member)
    waiting.extend(dependents[at])
  }
}

// For each driver, returns whether it's in another's group.
pub fn needed(groups: [List<Int>]) -> List<Bool> {
  var is_needed = List.filled(groups.size, false)
  for at, group in groups {
    for member in group {
      if member != at { is_needed[member] = true }
    }
  }

  is_needed
}

pub spec fn are_free_of_conflicts(drivers: [Driver]) -> Bool {
  every at in 0..drivers.size {
    every a in 0..drivers.size {
      every b in 0..drivers.size {
        if is_in_group(drivers, at, a) and is_in_group(drivers, at, b) {
          not drivers[a].conflicts.has(drivers[b].name)
        }
      }
    }
  }
}

// The group at `at` has both `declarer` and `rival`, which is among the declarer's conflicts.
pub data Clash { at: Int, declarer: Int, rival: Int }

// Finds the first group that has two drivers which conflict.
//
// Thousands of groups may share the drivers that declare most of the conflicts. So this visits each
// conflict once, and compares the sets of groups that its two drivers are in.
pub fn first_clash(drivers: [Driver], groups: [List<Int>]) -> Clash? {
  var holders = List.filled(drivers.size, BitSet.new())
  for at, group in groups {
    for member in group { holders[member].add(at) }
  }

  var first: Clash? = none
  for rival, declarers in links.naming(drivers, drivers.map(driver => driver.conflicts[..])) {
    for declarer in declarers {
      at = least_shared(holders[declarer], holders[rival]) else continue
      if first is some(earlier) and earlier.at <= at { continue }
      first = Clash { at, declarer, rival }
    }
  }

  first
}

fn least_shared(a: BitSet, b: BitSet) -> Size? {
  if not a.has_any(b) { return none }
  var both = copy a
  both.retain_all(b)
  both.first_from(0)
}

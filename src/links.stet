// Turns the names that drivers give each other into positions in their list, so that the work
// that's done for each group needn't look at a name.
import ./manifest { Driver, DriverName }

// For each position, some others.
pub type Links = List<List<Int>>

pub spec fn stays_inside(links: [List<Int>]) -> Bool {
  every targets in links {
    every target in targets { 0 <= target < links.size }
  }
}

// Links each driver to those in its `needs`.
pub fn needs(drivers: [Driver]) -> Links {
  claim result.size == drivers.size and stays_inside(result)
  claim every a in 0..drivers.size {
    every b in 0..drivers.size {
      result[a].has(b) == drivers[a].needed_names().has(drivers[b].name)
    }
  }

  positions = positions_by_name(drivers)
  drivers.map(driver => look_up(driver.needed_names(), positions))
}

// Links each driver to those in its own `conflicts`, in that order.
pub fn declared_conflicts(drivers: [Driver]) -> Links {
  claim result.size == drivers.size and stays_inside(result)
  claim every a in 0..drivers.size {
    every b in 0..drivers.size {
      result[a].has(b) == drivers[a].conflicts.has(drivers[b].name)
    }
  }

  positions = positions_by_name(drivers)
  drivers.map(driver => look_up(driver.conflicts, positions))
}

// Turns each link around. Each of the new lists is in ascending order.
pub fn reversed(links: [List<Int>]) -> Links {
  claim result.size == links.size and stays_inside(result)
  claim every a in 0..links.size {
    every b in 0..links.size { result[b].has(a) == links[a].has(b) }
  }

  var sources = List.filled(links.size, List<Int>())
  for source, targets in links {
    for target in targets { sources[target].push(source) }
  }

  sources
}

// In a valid manifest each name has one position. This doesn't rely on that, so that what's proved
// with it holds for any list.
fn positions_by_name(drivers: [Driver]) -> Map<Text, List<Int>> {
  var positions = Map<Text, List<Int>>()
  for at, driver in drivers { positions.get_or_insert(driver.name, []).push(at) }
  positions
}

fn look_up(names: [DriverName], positions: Map<Text, List<Int>>) -> List<Int> {
  var found = List<Int>()
  for name in names {
    if positions.get(name) is some(listed) { found.extend(listed) }
  }

  found
}

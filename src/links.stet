// Turns the names that drivers give each other into positions in their list.
import ./manifest { Driver, DriverName }

// For each position, some others.
pub type Links = List<List<Int>>

// For each driver, returns the positions of the lists that have its name.
pub fn naming(drivers: [Driver], lists: [[DriverName]]) -> Links {
  claim result.size == drivers.size
  claim every at, sources in result {
    every source in sources {
      0 <= source < lists.size and lists[source].has(drivers[at].name)
    }
  }

  claim every at, sources in result {
    every source, names in lists {
      if names.has(drivers[at].name) { sources.has(source) }
    }
  }

  var by_name = Map<DriverName, List<Int>>()
  for source, names in lists {
    for name in names { by_name.get_or_insert(name, []).push(source) }
  }

  drivers.map(driver => if by_name.get(driver.name) is some(sources) { copy sources } else { [] })
}

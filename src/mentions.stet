// Finds which drivers mention each other by name, in their needs or their conflicts.
import ./manifest { Driver, DriverName }

// For each driver, returns the positions of the lists that have its name. So given every driver's
// needs, it returns each one's dependents.
pub fn positions_naming_each(drivers: [Driver], lists: [[DriverName]]) -> List<List<Int>> {
  claim result.size == drivers.size
  claim every at, sources in result {
    every source in sources {
      0 <= source < lists.size and lists[source].has(drivers[at].name)
    }
  }

  claim every at, sources in result {
    every source, names in lists {
      if names.has(drivers[at].name) { sources.has(source) }
    }
  }

  var by_name = Map<DriverName, List<Int>>()
  for source, names in lists {
    invariant has_only_sources(by_name, lists)
    invariant every earlier in 0..source {
      every name in lists[earlier] { has_source(by_name, name, earlier) }
    }

    for done, name in names {
      invariant has_only_sources(by_name, lists)
      invariant every earlier in 0..source {
        every each in lists[earlier] { has_source(by_name, each, earlier) }
      }

      invariant every each in names[..done] { has_source(by_name, each, source) }

      by_name.get_or_insert(name, []).push(source)
    }
  }

  drivers.map(driver => if by_name.get(driver.name) is some(sources) { copy sources } else { [] })
}

spec fn has_source(by_name: Map<DriverName, List<Int>>, name: DriverName, source: Int) -> Bool {
  by_name.get(name) is some(sources) and sources.has(source)
}

spec fn has_only_sources(by_name: Map<DriverName, List<Int>>, lists: [[DriverName]]) -> Bool {
  every name, sources in by_name {
    every source in sources { 0 <= source < lists.size and lists[source].has(name) }
  }
}

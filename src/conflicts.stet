// The drivers chosen so far, arranged for finding a conflict without visiting each of them.
import ./links { Links }
import ./manifest { Driver, DriverName }

pub spec fn are_in_conflict(drivers: [Driver], a: Int, b: Int) -> Bool {
  0 <= a < drivers.size
    and 0 <= b < drivers.size
    and (drivers[a].conflicts.has(drivers[b].name) or drivers[b].conflicts.has(drivers[a].name))
}

// A needed driver is asked about on the turn of each that needs it, which is too often to go
// through its own conflicts. So it's told when one of those is chosen.
pub type Conflicts {
  chosen: Map<DriverName, Int> = Map(),
  // for each name, a chosen driver that declares it
  barred_by: Map<DriverName, Int> = Map(),
  // for each driver, the needed drivers that declare it
  needed_declarers: Links,
  // for each needed driver, a chosen one that it declares
  declared_rival: List<Int?>,
}

pub fn Conflicts.new(drivers: [Driver], is_needed: [Bool]) -> Conflicts {
  var lists = List<[DriverName]>()
  for at, driver in drivers {
    lists.push(if is_needed[at] { driver.conflicts } else { [] })
  }

  Conflicts {
    needed_declarers: links.naming(drivers, lists),
    declared_rival: List.filled(drivers.size, none),
  }
}

pub fn Conflicts.add(edit self, at: Int, driver: Driver) {
  @chosen[driver.name] = at
  for name in driver.conflicts { @barred_by[name] = at }
  for declarer in @needed_declarers[at] { @declared_rival[declarer] = at }
}

// Returns a chosen driver that this one can't ship with.
pub fn Conflicts.rival_of(self, driver: Driver) -> Int? {
  if @barred_by.get(driver.name) is some(rival) { return rival }
  @chosen.get(try driver.conflicts.first_where(name => @chosen.has(name)))
}

// The same for a needed driver, however many conflicts it has.
pub fn Conflicts.rival_of_needed(self, at: Int, driver: Driver) -> Int? {
  if @barred_by.get(driver.name) is some(rival) { return rival }
  @declared_rival[at]
}

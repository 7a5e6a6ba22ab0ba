// The drivers chosen so far, arranged for finding a conflict without visiting each of them.
import ./manifest { Driver, DriverName }
import ./mentions

spec fn declares(drivers: [Driver], at: Int, rival: Int) -> Bool {
  0 <= at < drivers.size
    and 0 <= rival < drivers.size
    and drivers[at].conflicts.has(drivers[rival].name)
}

pub spec fn are_in_conflict(drivers: [Driver], a: Int, b: Int) -> Bool {
  declares(drivers, a, b) or declares(drivers, b, a)
}

// A needed driver is asked about on the turn of each that needs it, which is too often to go
// through its own conflicts. So it's told when one of those is chosen.
pub type Conflicts {
  chosen: Map<DriverName, Int> = Map(),
  // for each name, a chosen driver that declares it
  barred_by: Map<DriverName, Int> = Map(),
  // for each driver, the needed drivers that declare it
  needed_declarers: List<List<Int>>,
  // for each needed driver, a chosen one that it declares
  declared_rival: List<Int?>,
  pub readonly drivers: ProofOnly<List<Driver>>,
  pub readonly is_needed: ProofOnly<List<Bool>>,
  pub readonly added: ProofOnly<List<Int>> = proof_only([]),
}
  claim @needed_declarers.size == @drivers.size
    and @declared_rival.size == @drivers.size
    and @is_needed.size == @drivers.size
  claim every at in @added { 0 <= at < @drivers.size and @chosen.has(@drivers[at].name) }
  claim every at in @added {
    0 <= at < @drivers.size and every name in @drivers[at].conflicts { @barred_by.has(name) }
  }
  claim every name, at in @chosen {
    @added.has(at) and 0 <= at < @drivers.size and @drivers[at].name == name
  }
  claim every name, at in @barred_by {
    @added.has(at) and 0 <= at < @drivers.size and @drivers[at].conflicts.has(name)
  }
  claim every at, declarers in @needed_declarers {
    every declarer in declarers { declares(@drivers, declarer, at) }
  }
  claim every at, declarers in @needed_declarers {
    every other, is_needed in @is_needed {
      if is_needed and declares(@drivers, other, at) { declarers.has(other) }
    }
  }
  claim every at, rival in @declared_rival {
    match rival {
      some(chosen) => @added.has(chosen) and declares(@drivers, at, chosen)
      none => at < @is_needed.size
        and if @is_needed[at] {
          every other in @added { not declares(@drivers, at, other) }
        } else {
          true
        }
    }
  }

// `rival` is a chosen driver that the one at `at` can't ship with, or none if there isn't one.
pub spec fn Conflicts.is_answer(self, at: Int, rival: Int?) -> Bool {
  match rival {
    some(chosen) => @added.has(chosen) and are_in_conflict(@drivers, chosen, at)
    none => every other in @added { not are_in_conflict(@drivers, other, at) }
  }
}

pub fn Conflicts.new(drivers: [Driver], is_needed: [Bool]) -> Conflicts {
  require is_needed.size == drivers.size
  claim identical(result.drivers, drivers)
    and result.is_needed == is_needed
    and result.added.size == 0

  var lists = List<[DriverName]>()
  for at, driver in drivers {
    lists.push(if is_needed[at] { driver.conflicts } else { [] })
  }

  Conflicts {
    needed_declarers: mentions.positions_naming_each(drivers, lists),
    declared_rival: List.filled(drivers.size, none),
    drivers: proof_only(drivers),
    is_needed: proof_only(is_needed),
  }
}

pub fn Conflicts.add(edit self, at: Int, driver: Driver) {
  proved require 0 <= at < @drivers.size and identical(driver, @drivers[at])
  claim @added == old @added + [at]
  claim identical(@drivers, old @drivers) and @is_needed == old @is_needed

  @added = proof_only(@added + [at])
  @chosen[driver.name] = at
  bar(edit @barred_by, driver.conflicts, at)
  for done, declarer in @needed_declarers[at] {
    invariant @declared_rival.size == @drivers.size
    invariant every other, rival in @declared_rival {
      rival
        == if @needed_declarers[at][..done].has(other) {
          some(at)
        } else {
          (old @declared_rival)[other]
        }
    }

    @declared_rival[declarer] = at
  }
}

fn bar(edit barred_by: Map<DriverName, Int>, names: [DriverName], declarer: Int) {
  claim every name: DriverName {
    barred_by.get(name) == if names.has(name) { some(declarer) } else { (old barred_by).get(name) }
  }

  for done, name in names {
    invariant every each: DriverName {
      barred_by.get(each)
        == if names[..done].has(each) { some(declarer) } else { (old barred_by).get(each) }
    }

    barred_by[name] = declarer
  }
}

// Returns a chosen driver that this one can't ship with.
pub fn Conflicts.rival_of(self, driver: Driver) -> Int? {
  claim every at, each in @drivers {
    if identical(each, driver) { @is_answer(at, result) }
  }

  if @barred_by.get(driver.name) is some(rival) { return rival }
  @chosen.get(try driver.conflicts.first_where(name => @chosen.has(name)))
}

// The same for a needed driver, however many conflicts it has.
pub fn Conflicts.rival_of_needed(self, at: Int, driver: Driver) -> Int? {
  proved require 0 <= at < @drivers.size and identical(driver, @drivers[at]) and @is_needed[at]
  claim @is_answer(at, result)

  if @barred_by.get(driver.name) is some(rival) { return rival }
  @declared_rival[at]
}

// Carries what's proved of a plan over to the names and sizes in its report.
part of report

proof fn adds_up(report: Report, plan: Plan) {
  require report.describes(plan)
  claim report.chosen.sum(line => line.rounded_size) == plan.used()

  chosen = chosen_before(plan, plan.drivers.size)
  prove report.chosen.map(line => line.rounded_size) == chosen.map(at => plan.space_of(at))
  prove report.chosen.sum(line => line.rounded_size) == chosen.sum(at => plan.space_of(at))
}

proof fn ships_by_name(report: Report, plan: Plan, at: Int) {
  require report.describes(plan), plan.has(at), plan.drivers.all_distinct(driver => driver.name)
  claim report.ships(plan.drivers[at].name) == plan.ships(at)
}

proof fn ships_as_planned(report: Report, plan: Plan, manifest: Manifest) {
  require report.describes(plan), is_permutation(plan.drivers, manifest.drivers)
  require plan.outcomes.size == plan.drivers.size, plan.ships_whole_groups()
  claim if manifest.has_sound_names() and plan.is_compatible() {
    every driver in manifest.drivers {
      every rival in driver.conflicts { not (report.ships(driver.name) and report.ships(rival)) }
    }
  }

  claim if manifest.has_sound_names() {
    every driver in manifest.drivers {
      every name in driver.needed_names() {
        if report.ships(driver.name) { report.ships(name) }
      }
    }
  }

  if not manifest.has_sound_names() { return }
  prove every at in 0..plan.drivers.size {
    report.ships(plan.drivers[at].name) == plan.ships(at)
  } by {
    ships_by_name(report, plan, at)
  }

  prove every driver in plan.drivers {
    every other in plan.drivers {
      if driver.needed_names().has(other.name) and report.ships(driver.name) {
        report.ships(other.name)
      }
    }
  } by {
    if plan.drivers.find_where(each => identical(each, driver)) is some(a)
        and plan.drivers.find_where(each => identical(each, other)) is some(b) {
      groups.has_direct_needs(plan.drivers, a, b)
    }
  }
}

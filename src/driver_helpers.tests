// Drivers for the tests of the planner and its report.
import ./manifest { ByteCount, Driver, DriverName, Priority }

pub fn new_driver(
  name: Str,
  size: ByteCount,
  priority: Priority,
  conflicts: [Str] = [],
  needs: [Str] = [],
) -> Driver {
  Driver {
    name,
    size,
    priority,
    conflicts: conflicts.map(other => DriverName(other)),
    needs: if needs.is_empty() { none } else { needs.map(other => DriverName(other)) },
  }
}

pub fn library(driver: Driver) -> Driver { Driver { ..driver, only_if_needed: true } }

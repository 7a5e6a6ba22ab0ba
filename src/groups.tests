import ./manifest { DriverName }

// Each driver is named by its position, and needs those in its list.
fn numbered_drivers(needs: [List<Int>]) -> List<Driver> {
  List.filled_by(needs.size, at => Driver {
    name: "{at}",
    size: 0,
    priority: 0,
    needs: needs[at].map(other => DriverName("{other}")),
  })
}

test "a group follows chains, circles and repeats, and has each driver once" {
  drivers = numbered_drivers([[3, 1, 3], [2], [1], [2], []])
  expect find(drivers, 5) == [[0, 1, 2, 3], [1, 2], [1, 2], [1, 2, 3], [4]]
}

test "a group that's too large is cut, and the others are whole" {
  expect find(numbered_drivers([[1], [2], [3], []]), 2) == [[0, 1], [1, 2], [2, 3], [3]]
  expect find(numbered_drivers([[], [0], [1], [2]]), 2) == [[0], [0, 1], [0, 1], [0, 1]]
}

test "a clash is found in the first group that has both drivers, and in no other" {
  var drivers = numbered_drivers([[3], [4], [0, 1], [], [], [3, 4], [3]])
  found = find(drivers, 7)
  drivers[0].conflicts = ["1", "6"]
  drivers[2].conflicts = ["5"]
  expect first_clash(drivers, found) == Clash { at: 2, declarer: 0, rival: 1 }

  drivers[0].conflicts = ["6"]
  expect first_clash(drivers, found) is none

  drivers[3].conflicts = ["6", "4"]
  expect first_clash(drivers, found) == Clash { at: 2, declarer: 3, rival: 4 }
}

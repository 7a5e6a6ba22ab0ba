import ./model { Few, Sketch, Small }

test "a report explains each kind of reason" {
  manifest = json.decode<Manifest>(
    `{"partition_size":16384,"block_size":4096,"drivers":[`
      + `{"name":"audio","size":4097,"priority":5},`
      + `{"name":"gpu","size":20000,"priority":10},`
      + `{"name":"leds","size":100,"priority":1},`
      + `{"name":"wifi","size":9000,"priority":9},`
      + `{"name":"wifi-old","size":2000,"priority":7,"conflicts":["wifi"]}]}`
  )
  expect json.encode(report_on(manifest, "r1"))
    == `{"revision":"r1","partition_size":16384,"block_size":4096,"used":16384,"free":0,"chosen":[`
      + `{"name":"wifi","priority":9,"rounded_size":12288},`
      + `{"name":"leds","priority":1,"rounded_size":4096}],"left_out":[`
      + `{"name":"gpu","priority":10,"rounded_size":20480,"reason":"too_big",`
      + `"explanation":"It needs 20,480 bytes, and the whole partition has 16,384."},`
      + `{"name":"wifi-old","priority":7,"rounded_size":4096,"reason":"conflict","conflicts_with":"wifi",`
      + `"explanation":"It can't ship with wifi, which ranks ahead of it."},`
      + `{"name":"audio","priority":5,"rounded_size":8192,"reason":"outranked",`
      + `"explanation":"It needs 8,192 bytes, and the drivers that rank ahead of it leave 4,096."}]}`
}

test "a report's numbers add up, and it has every driver" (manifest: Manifest) {
  report = report_on(manifest, "r1")
  expect report.used == report.chosen.sum(line => line.rounded_size)
  expect report.used + report.free == manifest.partition_size
  names = report.chosen.map(line => line.name) + report.left_out.map(line => line.name)
  expect names.sorted() == manifest.drivers.map(driver => "{driver.name}").sorted()
}

test "a report's JSON agrees with the model" (sketches: [Sketch], room: Small, block: Few) {
  manifest = model.valid_manifest(sketches, room, block)
  model.expect_right_report(json.encode(report_on(manifest, "r1")), manifest)
}

// Small manifests that several scenes send.
import json

pub fn manifest_with(drivers: Str) -> Text {
  `{"partition_size":8192,"block_size":4096,"drivers":[` + drivers + "]}"
}

pub fn one_driver(name: Str) -> Text {
  manifest_with(json.object().put("name", name).put("size", 1).put("priority", 1).finish())
}

// Has this driver, and a lower one that conflicts with it.
pub fn with_rival(name: Str) -> Text {
  drivers = `{"name":"NAME","size":1,"priority":2},{"name":"old","size":1,"priority":1,"conflicts":["NAME"]}`
  manifest_with(drivers.replace("NAME", name))
}

pub fn with_rival_and_library(name: Str) -> Text {
  drivers = `{"name":"NAME","size":1,"priority":2,"needs":["core"]},`
    + `{"name":"old","size":1,"priority":1,"conflicts":["NAME"]},`
    + `{"name":"core","size":1,"priority":0,"only_if_needed":true}`
  manifest_with(drivers.replace("NAME", name))
}

import ./model { Sketch, Wants }

test "the first driver whose group has a conflict is refused, and two rivals in it are named" (
  sketches: [Sketch],
  wants: [Wants],
) {
  manifest = model.with_needs(model.valid_manifest(sketches, 0, 0), wants)
  model_groups = manifest.drivers.map(driver => model.group(driver, manifest))
  first_bad = model_groups.find_where(group => model.has_conflict(group))
  manifest.validate() catch refusal {
    at = first_bad else panic("a good manifest was refused")
    expect refusal.status == 400 and error.field_of(refusal) == "drivers[{at}].needs"
    (a, b) = refusals.attached_rivals(refusal) else panic("it names no rivals")
    expect model.has_conflict(model_groups[at].filter(each => each.name == a or each.name == b))
    return
  }

  expect first_bad is none
}

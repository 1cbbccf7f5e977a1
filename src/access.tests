test "historians from an earlier release go by their ids, before any who was added since" {
  var study = State {}
  for id in ["m2", "m1"] { number_historian(edit study, id) }
  added = ["m3", "m4", "m2", "m1"]
  for i, id in added {
    for j, other_id in added { expect was_added_before(study, id, other_id) == (i < j) }
  }
}

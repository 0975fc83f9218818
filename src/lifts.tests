import ./samples { lift_at }

test "lifts are ordered by time and then by id, and a repeated upload counts once" {
  uploaded: List<Lift> = [lift_at("a", 9), lift_at("c", 5), lift_at("b", 5), lift_at("a", 9)]
  expect in_order([uploaded]).map(lift => lift.id).join(" ") == "b c a"
}

test "two different lifts can't share an id" {
  expect in_order([[lift_at("a", 1), lift_at("a", 2)]]) fails ConflictingLifts { id: "a" }
}

test "an id has up to 200 letters, digits, - or _" {
  expect is_lift_id("a".repeat(200)) and not is_lift_id("a".repeat(201))

  allowed = List.filled_by(128, code => u8(code)).filter(c => is_lift_id("{Char(c)}"))
  expect allowed == "-0123456789ABCDEFGHIJKLMNOPQRSTUVWXYZ_abcdefghijklmnopqrstuvwxyz".bytes
}

test "an id can't name another path" {
  expect not is_lift_id(each("", "..", "a/b", "a b", "é"))
  expect is_lift_id("T7-20270107_0001")
}

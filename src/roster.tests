import ./fixtures { sketch, signups_from }

const strict = Limits { size: 6, max_imbalance: 0 }

fn after_withdrawal(before: Str, at: Size) -> Text {
  var signups = signups_from(before)
  withdraw(edit signups, strict, at)
  sketch(signups)
}

fn after_change(before: Str, at: Size, choice: Choice) -> Text {
  var signups = signups_from(before)
  change_choice(edit signups, strict, at, choice)
  sketch(signups)
}

test "a withdrawal costs nobody their place, even if it leaves the class lopsided" {
  expect after_withdrawal("L F L F l", 1) == "L L F l"
  expect after_withdrawal("L L F l", 2) == "L L l"
}

test "a place that's given up goes to the earliest who fits, if need be by a change of part" {
  expect after_withdrawal("L F L F L F l f f", 1) == "L L F L F l F f"
  expect after_withdrawal("EL F L F L F l f f", 1) == "EF L F L F L f f"
}

test "a dancer who is in keeps their place when they turn flexible, and brings others in" {
  expect after_change("L F l l l", 0, :either) == "EF F L L l"
}

test "a waiting dancer who changes their choice goes to the back of the line" {
  expect after_change("L F L F L F l f", 6, :follow) == "L F L F L F f f"
  expect after_change("L F l l", 2, :either) == "L F L EF"
}

test "nobody keeps their place by changing to the other part, or past someone who waits" {
  signups = signups_from("L l EL EF")
  expect obstacle_to_change(signups, 0, :follow) == some(:dancing_other_part)
  expect obstacle_to_change(signups, 2, :lead) == some(:earlier_dancer_waits)
  expect obstacle_to_change(signups, 3, :follow) is none
  expect obstacle_to_change(signups, 1, :follow) is none
}

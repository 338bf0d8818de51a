import ./fixtures { each_small_class, parts_of, signups_from, sketch }
import ./model { Dancer }

const strict = Limits { size: 6, max_imbalance: 0 }

fn after_withdrawal(before: Str, at: Size) -> Text {
  var signups = signups_from(before)
  withdraw(edit signups, strict, at)
  sketch(signups)
}

fn after_change(before: Str, at: Size, choice: Choice) -> Text {
  var signups = signups_from(before)
  change_choice(edit signups, strict, at, choice)
  sketch(signups)
}

fn after_switch(before: Str, at: Size, to: Part) -> Text {
  var signups = signups_from(before)
  if way_to_switch(signups, to) is none { return "refused" }
  switch_part(edit signups, at, to)
  sketch(signups)
}

test "a withdrawal costs nobody their place, even if it leaves the class lopsided" {
  expect after_withdrawal("L F L F l", 1) == "L L F l"
  expect after_withdrawal("L L F l", 2) == "L L l"
}

test "a place that's given up goes to the earliest who fits, if need be by a change of part" {
  expect after_withdrawal("L F L F L F l f f", 1) == "L L F L F l F f"
  expect after_withdrawal("EL F L F L F l f f", 1) == "EF L F L F L f f"
}

test "a dancer who is in keeps their place when they turn flexible, and brings others in" {
  expect after_change("L F l l l", 0, :either) == "EF F L L l"
}

test "a waiting dancer who changes their choice goes to the back of the line" {
  expect after_change("L F L F L F l f", 6, :follow) == "L F L F L F f f"
  expect after_change("L F l l", 2, :either) == "L F L EF"
}

test "nobody keeps their place by changing to the other part, or past someone who waits" {
  signups = signups_from("L l EL EF")
  expect obstacle_to_change(signups, 0, :follow) == some(:dancing_other_part)
  expect obstacle_to_change(signups, 2, :lead) == some(:earlier_dancer_waits)
  expect obstacle_to_change(signups, 3, :follow) is none
  expect obstacle_to_change(signups, 1, :follow) is none
}

test "a flexible dancer crosses alone from the larger side, even if someone could trade" {
  expect after_switch("F L EL", 2, :follow) == "F L EF"
  expect after_switch("EF EL EF l", 0, :lead) == "EL EL EF l"
}

test "otherwise they trade with the last flexible dancer who is in and has that part" {
  expect after_switch("EL EF EL EF f", 0, :follow) == "EF EF EL EL f"
  expect after_switch("EL EL L EF F F e", 3, :lead) == "EL EF L EL F F e"
  expect after_switch("EF EL EF", 1, :follow) == "EF EF EL"
}

test "with nobody to trade with, a switch that would widen the gap is refused" {
  expect after_switch("L EF e", 1, :lead) == "refused"
  expect after_switch("L L L L EF EF", 5, :lead) == "refused"
}

test "each switch in thousands of small classes agrees with the model, and leaves it settled" {
  each_small_class((before, limits) => {
    list = before.map(it => Dancer { name: it.dancer_id, choice: it.choice, is_in: it.is_in() })
    for at, entry in before {
      if entry.choice != :either { continue }
      to = entry.part?.other() else continue
      expected = model.after_switch(list, parts_of(before), limits, entry.dancer_id, to)
      expect (way_to_switch(before, to) is none) == (expected is none)
      if expected is none { continue }

      var after: List<Signup> = before
      switch_part(edit after, at, to)
      expect expected == parts_of(after)
      var settled = copy after
      admission.settle(edit settled, limits)
      expect settled == after
    }
  })
}

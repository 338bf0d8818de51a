import ./fixtures { each_small_list, sketch, signups_from }
import ./model { Dancer }

fn settled(before: Str, size: Int, max_imbalance: Int) -> Text {
  var signups = signups_from(before)
  settle(edit signups, Limits { size, max_imbalance })
  sketch(signups)
}

test "one part gets in until it's as far ahead as the teacher allows" {
  expect settled("", 8, 2) == ""
  expect settled("l l l l", 8, 2) == "L L l l"
  expect settled("L L l l f", 8, 2) == "L L L l F"
  expect settled("f f", 8, 1) == "F f"
}

test "a class that allows no imbalance grows by two" {
  expect settled("e", 8, 0) == "e"
  expect settled("l l", 8, 0) == "l l"
  expect settled("l l f", 8, 0) == "L l F"
  expect settled("e e", 8, 0) == "EL EF"
  expect settled("e l", 8, 0) == "EF L"
}

test "a flexible dancer changes part to bring others in" {
  expect settled("EL l", 8, 1) == "EF L"
  expect settled("EL F l l l", 8, 0) == "EF F L L l"
}

test "the latest flexible dancer changes part, and only if that helps" {
  expect settled("EL EF EL EF l", 8, 4) == "EL EF EL EF L"
  expect settled("EL EF EL EF L l", 8, 4) == "EL EF EF EF L L"
  expect settled("EL F e l", 8, 4) == "EL F EF L"
}

test "the last place goes to the earliest sign-up who fits" {
  expect settled("L F L l e f", 4, 1) == "L F L l EF f"
  expect settled("L F L l e f", 4, 2) == "L F L L e f"
}

test "a class that's over its limit keeps everyone, and admits only those who narrow the gap" {
  expect settled("L L L L l", 8, 1) == "L L L L l"
  expect settled("L L L L l f", 8, 1) == "L L L L l F"
  expect settled("L L l f f", 8, 1) == "L L L F F"
}

// The class is proved to end up as even as it can be. This compares the way there with every other
// way to share out the flexible dancers as evenly.
test "as few dancers change part as possible" (drawn: List<Signup>, limits: Limits) {
  before = drawn.sorted_by(it => it.is_waiting())  // Nobody is in ahead of their turn.
  var after = copy before, reassigned = 0
  settle(edit after, limits)
  for at, was in before {
    if was.is_in() and was.part != after[at].part { reassigned += 1 }
  }

  Mix { leads, follows, flexible } = admitted(after)
  led = before.count(it => it.choice == :either and it.part == some(:lead))
  followed = before.count(it => it.choice == :either and it.part == some(:follow))
  for leading in 0..=flexible {
    following = flexible - leading
    if (leads + leading - follows - following).abs() == imbalance(after) {
      expect reassigned <= max(0, led - leading) + max(0, followed - following)
    }
  }
}

// The claims say that nobody is left out, but not who gets a place that several could fill.
test "each place goes to the dancer whom the model picks" (signups: List<Signup>, limits: Limits) {
  check_against_model(signups, limits)
}

test "in every small class, each place goes to the dancer whom the model picks" {
  each_small_list(check_against_model)
}

fn check_against_model(before: [Signup], limits: Limits) {
  var expected =
    before.map(it => Dancer { name: it.dancer_id, choice: it.choice, is_in: it.is_in() })
  model.let_in(edit expected, limits)
  var after: List<Signup> = before
  settle(edit after, limits)
  expect after.map(it => it.is_in()) == expected.map(it => it.is_in)
}

test "in every small class, nobody changes part while a later flexible dancer keeps that part" {
  each_small_list((before, limits) => {
    var after: List<Signup> = before
    settle(edit after, limits)
    for at, was in before {
      if was.is_in() and after[at].part != was.part {
        expect not after[at..].any(it => it.choice == :either and it.part == was.part)
      }
    }
  })
}

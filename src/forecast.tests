import ./fixtures { each_small_class, signups_from }

fn outlook_of_last(sketched: Str, size: Int, max_imbalance: Int) -> Outlook {
  signups = signups_from(sketched)
  outlooks(signups, Limits { size, max_imbalance }).get("{signups.size - 1}")
    else panic("they're in")
}

test "a waiting dancer needs one sign-up for themselves, and one for each who is ahead" {
  expect outlook_of_last("L l", 8, 1) == :sign_ups(1, [:follow, :either])
  expect outlook_of_last("F f f f", 8, 1) == :sign_ups(3, [:lead, :either])
}

test "a class that's over its limit has to recover first" {
  expect outlook_of_last("L L L l", 8, 1) == :sign_ups(3, [:follow, :either])
}

test "with flexible dancers to change part, any sign-up may do" {
  expect outlook_of_last(each("e", "EL EF l"), 8, 0) == :sign_ups(1, [:lead, :follow, :either])
}

test "when the places would run out, only a withdrawal helps" {
  expect outlook_of_last("L F L l", 4, 1) == :withdrawal([:lead])
  expect outlook_of_last("L F EL F l", 4, 1) == :withdrawal([:lead, :follow, :either])
  expect outlook_of_last("L F L F l l", 4, 1) == :long_wait
}

test "an outcome gives the dancer's own place, and counts the others who get in" {
  (signups, limits) = (signups_from("L F l l l"), Limits { size: 8, max_imbalance: 0 })
  expect outcome(signups, limits, "new", :lead)
    is some(Outcome { part: none, place_in_line: 4, brings_in: 0, .. })
  expect outcome(signups, limits, "new", :either)
    is some(Outcome { part: some(:follow), brings_in: 1, .. })
  expect outcome(signups, limits, "0", :either)
    is some(Outcome { part: some(:follow), brings_in: 2, .. })
  expect outcome(signups, limits, "0", each(:lead, :follow)) is none
}

type Few = Int where 0 <= it <= 9
type Step = arrive(Choice, times: Few) | leave(Few)

fn played(steps: [Step], limits: Limits) -> List<Signup> {
  var signups = List<Signup>()
  for number, step in steps {
    match step {
      :arrive(choice, times) => for i in 0..times {
        roster.sign_up(edit signups, limits, "{number}.{i}", choice)
      }
      :leave(at) => if at < signups.size { roster.withdraw(edit signups, limits, at) }
    }
  }

  signups
}

// An outlook only tries sign-ups that are all alike, and real ones come mixed.
test "a dancer gets in on just the sign-ups that they were told of, and no sooner" (
  steps: List<Step>,
  extra_places: Few,
  slack: Few,
  arrivals: List<Choice>,
) {
  limits = Limits { size: 4 + extra_places, max_imbalance: slack % 3 }
  check_sign_ups(played(steps, limits), limits, arrivals)
}

test "in every small class, any three sign-ups let in just those who were told so" {
  arrivals = [
    each(Choice.lead, :follow, :either),
    each(:lead, :follow, :either),
    each(:lead, :follow, :either),
  ]
  each_small_class((signups, limits) => check_sign_ups(signups, limits, arrivals))
}

fn check_sign_ups(take signups: List<Signup>, limits: Limits, arrivals: [Choice]) {
  told = outlooks(signups, limits)
  for at, choice in arrivals {
    roster.sign_up(edit signups, limits, "new {at}", choice)
    so_far = arrivals[..at + 1]
    for dancer_id, expected in told {
      is_in = signups.any(it => it.dancer_id == dancer_id and it.is_in())
      if expected is :sign_ups(count, choices) and so_far.size >= count {
        expect is_in or not so_far[..count].all(it => choices.has(it))
      } else {
        expect not is_in
      }
    }
  }
}

test "a dancer gets in on just the withdrawals that they were told of, whoever withdraws" (
  steps: List<Step>,
  extra_places: Few,
  slack: Few,
) {
  limits = Limits { size: 2 + extra_places, max_imbalance: slack % 3 }
  check_withdrawals(played(steps, limits), limits)
}

test "in every small class, any withdrawal lets in just those who were told so" {
  each_small_class(check_withdrawals)
}

// An outlook only tries the first dancer who made each choice. This tries everyone, in or waiting.
fn check_withdrawals(signups: [Signup], limits: Limits) {
  told = outlooks(signups, limits)
  expect told.keys() == signups.filter(it => it.is_waiting()).map(it => copy it.dancer_id)
  for at, leaver in signups {
    var rest: List<Signup> = signups
    roster.withdraw(edit rest, limits, at)
    for entry in rest {
      match told.get(entry.dancer_id) {
        some(:withdrawal(choices)) =>
          expect entry.is_in() == (leaver.is_in() and choices.has(leaver.choice))
        some(:long_wait) => expect entry.is_waiting()
        some(:sign_ups(..)) | none => {}
      }
    }
  }
}

// The arithmetic of balance, which depends only on how many dancers made each choice.
import ../share/parts { Choice }
import ./limits { Limits }

pub data Mix { leads: Size = 0, follows: Size = 0, flexible: Size = 0 }

pub fn Mix.total(self) -> Int { @leads + @follows + @flexible }

pub fn Mix.plus(self, choice: Choice) -> Mix {
  match choice {
    :lead => Mix { ..self, leads: @leads + 1 }
    :follow => Mix { ..self, follows: @follows + 1 }
    :either => Mix { ..self, flexible: @flexible + 1 }
  }
}

// The imbalance that's left when the flexible dancers are shared out as well as they can be.
pub fn Mix.least_imbalance(self) -> Int {
  claim every leading in 0..=@flexible {
    result <= ((@leads + leading) - (@follows + @flexible - leading)).abs()
  }

  gap = (@leads - @follows).abs()
  if gap >= @flexible { gap - @flexible } else { @total() % 2 }
}

// Whether a class may grow from this mix to `next`. One that withdrawals have left over its limit
// may stay over it, as long as each newcomer narrows the gap.
pub fn Mix.may_grow_to(self, next: Mix, limits: Limits) -> Bool {
  // Nobody is refused who would leave the class within its limits.
  claim every leading in 0..=next.flexible {
    (leads, follows) = (next.leads + leading, next.follows + next.flexible - leading)
    result or leads + follows > limits.size or (leads - follows).abs() > limits.max_imbalance
  }

  newcomers = next.total() - @total()
  next.total() <= limits.size
    and next.least_imbalance() <= max(limits.max_imbalance, @least_imbalance() - newcomers)
}

expect Mix { leads: 5, follows: 1, flexible: 3 }.least_imbalance() == 1
expect Mix { leads: 1, follows: 2, flexible: 3 }.least_imbalance() == 0
expect Mix { flexible: 3 }.least_imbalance() == 1

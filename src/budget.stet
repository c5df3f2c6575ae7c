// The work that one search may do. It's counted in steps and not in time, so that a request gets
// the same answer however busy the machine is.

pub type Budget { pub readonly limit: Size, pub readonly spent: Size = 0 }
  claim @spent <= @limit

pub data OutOfWork {}

pub fn Budget.new(limit: Size) -> Budget { Budget { limit } }

// The steps that have been paid for since the budget was `earlier`.
pub spec fn Budget.spent_since(self, earlier: Budget) -> Int { @spent - earlier.spent }

// Call this before the work that it pays for.
pub fn Budget.spend(edit self, steps: Size) fails OutOfWork {
  claim fails == (old @spent + steps > @limit)
  claim @spent == old @spent + if fails { 0 } else { steps }
  claim @limit == old @limit

  if steps > @limit - @spent { fail OutOfWork {} }
  @spent += steps
}

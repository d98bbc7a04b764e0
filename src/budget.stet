// Counts work in steps and not in time, so that the same tree always gets the same answer.

pub type Budget { pub readonly steps_left: Size }

pub data OutOfSteps {}

pub fn Budget.new(steps: Size) -> Budget { Budget { steps_left: steps } }

pub fn Budget.spend(edit self, steps: Size = 1) fails OutOfSteps {
  claim fails == (steps > old @steps_left)
  claim @steps_left == if fails { old @steps_left } else { old @steps_left - steps }

  if steps > @steps_left { fail OutOfSteps {} }
  @steps_left -= steps
}

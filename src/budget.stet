// Counts work in steps and not in time, so that the same tree always gets the same answer.

pub type Budget { pub readonly steps_left: Size }

pub data OutOfSteps {}

pub fn Budget.new(steps: Size) -> Budget { Budget { steps_left: steps } }

pub fn Budget.spend(edit self, steps: Size = 1) fails OutOfSteps {
  claim fails == (steps > old @steps_left)
  claim @steps_left == if fails { old @steps_left } else { old @steps_left - steps }

  if steps > @steps_left { fail OutOfSteps {} }
  @steps_left -= steps
}

// Sets some steps apart for one job, so that it can't use up the rest.
pub fn Budget.lend(edit self, steps: Size) -> Budget {
  @steps_left -= steps
  Budget(steps)
}

pub fn Budget.take_back(edit self, lent: Budget) { @steps_left += lent.steps_left }

// Tries each job with an equal share. Those that run out are tried again with what's left, for as
// long as others finish. Returns the jobs that never did.
pub fn Budget.share_among(
  edit self,
  take jobs: List<Size>,
  work: fn(Size, edit Budget) fails OutOfSteps,
) -> List<Size> {
  while not jobs.is_empty() {
    share = @steps_left / jobs.size
    var unfinished = List<Size>()
    for job in jobs {
      var lent = @lend(share)
      work(job, edit lent) catch OutOfSteps(_) { unfinished.push(job) }
      @take_back(lent)
    }

    if unfinished.size == jobs.size { break }
    jobs = unfinished
  }

  jobs
}

// Counts failures, and says what may be tried again.

import ./cluster { Policy, Seconds }
import ./ledger { Placement }
import ./rules { dates_failures }

// What a failure is counted against: a machine, or a service on one machine.
pub type Subject = machine(Int) | service(Placement)

pub data Tally { count: Int, last_at: Seconds }

pub type Failures {
  // Those that were reported since the last reading.
  pub readonly undated: Set<Subject> = Set(),
  // A tally stays after it's forgotten, since the wait to try again may be the longer of the two.
  pub readonly tallies: Map<Subject, Tally> = Map(),
}

pub fn Failures.new() -> Failures { Failures {} }

pub fn Failures.add(edit self, subject: Subject) { @undated.add(subject) }

// Counts what was reported before this reading.
pub fn Failures.date(edit self, policy: Policy, now: Seconds) {
  claim dates_failures(self, old self, policy, now)

  for subject in copy @undated {
    @tallies[subject] = Tally { count: @count(subject, policy, now) + 1, last_at: now }
  }

  @undated = Set()
}

fn Failures.count(self, subject: Subject, policy: Policy, now: Seconds) -> Int {
  tally = @tallies.get(subject) else return 0
  if Int(now) - tally.last_at < policy.forget_time { tally.count } else { 0 }
}

pub fn Failures.bars(self, subject: Subject, policy: Policy, now: Seconds) -> Bool {
  @count(subject, policy, now) > policy.retries
}

// It isn't barred, and its last failure was long enough ago.
pub fn Failures.may_try(self, subject: Subject, policy: Policy, now: Seconds) -> Bool {
  tally = @tallies.get(subject) else return true
  Int(now) - tally.last_at >= policy.retry_wait and not @bars(subject, policy, now)
}

pub fn Failures.barred_placements(self, policy: Policy, now: Seconds) -> List<Placement> {
  var placements = List<Placement>()
  for subject, _ in @tallies {
    if subject is :service(placement) and @bars(subject, policy, now) { placements.push(placement) }
  }

  placements
}

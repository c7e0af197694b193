// Numbers the questions about each subject from 1, and knows which have been withdrawn. A planner
// has one ledger whose subjects are its edges, and one for its nodes.

// A withdrawal covers every question so far, so those that are withdrawn always come first.
data Tally { put: Int, withdrawn: Int }

// Only a subject that has been asked about has a tally, so a large graph costs nothing more.
pub type Ledger { tallies: Map<Int, Tally> }
  claim every _, tally in @tallies { 0 <= tally.withdrawn <= tally.put }

// A question is current from when it's put until its subject is withdrawn, even once it's answered.
pub type Standing = never_put | current | withdrawn

pub fn Ledger.new() -> Ledger { Ledger { tallies: Map() } }

// The number of the last question that was put about a subject, or 0 if none was.
pub fn Ledger.latest(self, subject: Int) -> Int {
  claim result == @put_count(subject)

  @tallies.get(subject)?.put else 0
}

pub fn Ledger.standing(self, subject: Int, number: Int) -> Standing {
  claim (result is :withdrawn) == @is_withdrawn(subject, number)
  claim (result is :current) == @is_current(subject, number)

  tally = @tallies.get(subject) else return :never_put
  if not 1 <= number <= tally.put { return :never_put }
  if number <= tally.withdrawn { :withdrawn } else { :current }
}

// Like the planner's count, a subject's numbers stop at the largest Int. Once that one is withdrawn
// it stays so, since taking an old answer would be worse than refusing a new one.
pub fn Ledger.put(edit self, subject: Int) {
  claim @has_put(old self, subject)

  edit tally = @tallies.get_or_insert(subject, Tally { put: 0, withdrawn: 0 })
  tally.put = tally.put.saturating_add(1)
}

pub fn Ledger.withdraw(edit self, subject: Int) {
  claim @has_withdrawn(old self, subject)

  if edit @tallies.get(subject) is some(tally) { tally.withdrawn = tally.put }
}

// As in roadmap.stet, claims use the definitions below, which don't call the code.

pub spec fn Ledger.put_count(self, subject: Int) -> Int { @tallies.get(subject)?.put else 0 }

pub spec fn Ledger.withdrawn_count(self, subject: Int) -> Int {
  @tallies.get(subject)?.withdrawn else 0
}

pub spec fn Ledger.is_withdrawn(self, subject: Int, number: Int) -> Bool {
  1 <= number <= @withdrawn_count(subject)
}

pub spec fn Ledger.is_current(self, subject: Int, number: Int) -> Bool {
  @withdrawn_count(subject) < number <= @put_count(subject)
}

pub spec fn Ledger.has_none_current(self, subject: Int) -> Bool {
  @withdrawn_count(subject) == @put_count(subject)
}

// Whether this is the earlier ledger with one more question about a subject, and no other change.
pub spec fn Ledger.has_put(self, earlier: Ledger, subject: Int) -> Bool {
  every other: Int {
    @put_count(other) == min(earlier.put_count(other) + Int(other == subject), Int.max_value())
      and @withdrawn_count(other) == earlier.withdrawn_count(other)
  }
}

// The same with all of a subject's questions withdrawn.
pub spec fn Ledger.has_withdrawn(self, earlier: Ledger, subject: Int) -> Bool {
  every other: Int {
    @put_count(other) == earlier.put_count(other)
      and @withdrawn_count(other)
        == if other == subject { earlier.put_count(other) } else { earlier.withdrawn_count(other) }
  }
}

// Whether each of the earlier ledger's questions is still current if it was, and else withdrawn.
pub spec fn Ledger.keeps_standings(self, earlier: Ledger) -> Bool {
  every subject: Int {
    @put_count(subject) >= earlier.put_count(subject)
      and @withdrawn_count(subject) >= earlier.withdrawn_count(subject)
      and (earlier.has_none_current(subject)
        or @withdrawn_count(subject) == earlier.withdrawn_count(subject))
  }
}

// Numbers the questions about each subject from 1, and knows which have been withdrawn. A planner
// has one ledger whose subjects are its edges, and one for its nodes.

// A withdrawal covers every question so far, so those that are withdrawn always come first.
data Tally { put: Int, withdrawn: Int }

// Only a subject that has been asked about has a tally, so a large graph costs nothing more.
pub type Ledger { tallies: Map<Int, Tally> }
  claim every _, tally in @tallies { 0 <= tally.withdrawn <= tally.put }

// A question is current from when it's put until its subject is withdrawn, even once it's answered.
pub type Standing = never_put | current | withdrawn

pub fn Ledger.new() -> Ledger { Ledger { tallies: Map() } }

// The number of the last question that was put about a subject, or 0 if none was.
pub fn Ledger.latest(self, subject: Int) -> Int { @tallies.get(subject)?.put else 0 }

pub fn Ledger.standing(self, subject: Int, number: Int) -> Standing {
  tally = @tallies.get(subject) else return :never_put
  if not 1 <= number <= tally.put { return :never_put }
  if number <= tally.withdrawn { :withdrawn } else { :current }
}

// Like the planner's count, a subject's numbers stop at the largest Int. Once that one is withdrawn
// it stays so, since taking an old answer would be worse than refusing a new one.
pub fn Ledger.put(edit self, subject: Int) {
  edit tally = @tallies.get_or_insert(subject, Tally { put: 0, withdrawn: 0 })
  tally.put = tally.put.saturating_add(1)
}

pub fn Ledger.withdraw(edit self, subject: Int) {
  if edit @tallies.get(subject) is some(tally) { tally.withdrawn = tally.put }
}

// Numbers the questions about each subject from 1. A planner has one ledger whose subjects are its
// edges, and one for its nodes.

// Only a subject that has been asked about has an entry, so a large graph costs nothing more.
pub type Ledger { counts: Map<Int, Int> }
  claim every _, count in @counts { count >= 1 }

pub fn Ledger.new() -> Ledger { Ledger { counts: Map() } }

// The number of the last question that was put about a subject, or 0 if none was.
pub fn Ledger.latest(self, subject: Int) -> Int { @counts.get(subject) else 0 }

// Like the planner's count, a subject's numbers stop at the largest Int.
pub fn Ledger.put(edit self, subject: Int) { @counts[subject] = @latest(subject).saturating_add(1) }

pub fn Ledger.was_put(self, subject: Int, number: Int) -> Bool { 1 <= number <= @latest(subject) }

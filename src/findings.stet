// All that the checks find in a ring, and the report on it.
import ./faults { Fault }
import ./ring { Ring }
import ./validation { Verdict }

part proofs/findings

must not panic

pub data Findings { verdict: Verdict, faults: List<Fault> }

pub fn check(ring: Ring, is_in_order: Bool) -> Findings {
  Findings { verdict: validation.validate(ring), faults: faults.find(ring, is_in_order) }
}

pub fn Findings.is_consistent(self) -> Bool { @verdict.is_consistent() and @faults.is_empty() }

// Returns the report for an edit, which ends with the first fault.
pub fn Findings.report(self) -> List<Text> {
  var lines = @verdict.lines()
  if @faults.first() is some(fault) { lines.push(fault.line()) }
  lines
}

// Returns the report for a listing, which has every fault.
pub fn Findings.full_report(self) -> List<Text> {
  @verdict.lines() + @faults.map(fault => fault.line())
}

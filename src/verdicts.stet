// The three answers, and the ways to combine several into one.
import json { Json }

pub table Verdict | words: Str {
  eligible        | "eligible"
  ineligible      | "ineligible"
  needs_ruling    | "needs the employer's ruling"
}

pub Verdict is Json

// For the branches of one major, which settle it only if they all agree.
pub fn unanimous(verdicts: [Verdict]) -> Verdict {
  if verdicts.is_empty() { return :needs_ruling }
  if verdicts.all(verdict => verdict == :eligible) { return :eligible }
  if verdicts.all(verdict => verdict == :ineligible) { return :ineligible }
  :needs_ruling
}

// For alternatives, of which one is enough.
pub fn best(verdicts: [Verdict]) -> Verdict {
  if verdicts.has(:eligible) { return :eligible }
  if verdicts.has(:needs_ruling) { :needs_ruling } else { :ineligible }
}

// For requirements that all have to be met.
pub fn worst(verdicts: [Verdict]) -> Verdict {
  if verdicts.has(:ineligible) { return :ineligible }
  if verdicts.has(:needs_ruling) { :needs_ruling } else { :eligible }
}

expect unanimous([:eligible, :eligible]) == :eligible
expect unanimous([:ineligible]) == :ineligible
expect unanimous([:eligible, :ineligible]) == :needs_ruling
expect unanimous([:ineligible, :needs_ruling]) == :needs_ruling
expect unanimous([]) == :needs_ruling

// Takes verdicts apart, for the tests in this folder.
import reinterpret { BadValue, Conditions, Verdict }

pub const largest = 1 << 56

pub fn conditions_of(verdict: Verdict) -> Conditions {
  :safe_after(conditions) = verdict else panic("it's safe after checks")
  conditions
}

pub fn bad_value(verdict: Verdict) -> BadValue {
  :value(bad) = conditions_of(verdict).counterexample else panic("a value is the counterexample")
  bad
}

// Returns the lines between the heading and the counterexample, without their indents.
pub fn printed_checks(verdict: Verdict) -> List<Text> {
  lines = "{verdict}".lines()
  lines[1..lines.size - 1].map(line => Text(line.trim()))
}

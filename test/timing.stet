// How the scripts time a conversion and judge its verdict.
import reinterpret { Layout, Verdict, check, check_prefix }

pub type Expected =
  | safe
  | safe_after
  | checks(Text)   // The verdict has this summary.
  | heading(Text)  // It's printed with this first line.

data WrongVerdict { title: Text, summary: Text }
data TooSlow { title: Text }

// Prints how long the answer takes, and fails if it's the wrong one or is over the limit.
pub fn time(
  title: Str,
  source: Layout,
  destination: Layout,
  expected: Expected,
  is_prefix: Bool = false,
  skip: Size = 0,
  limit: Duration? = none,
) {
  (verdict, taken) = ask(source, destination, is_prefix, skip)
  Console.print("{title}: {taken}")
  if not expected.is_met_by(verdict) { fail WrongVerdict { title, summary: summary(verdict) } }
  if limit is some(most) and taken > most { fail TooSlow { title } }
}

// Returns the verdict, and how long it took.
pub fn ask(
  source: Layout,
  destination: Layout,
  is_prefix: Bool,
  skip: Size,
) -> (Verdict, Duration) {
  start = Clock.monotonic()
  verdict = if is_prefix {
    check_prefix(source, destination, skip)
  } else {
    check(source, destination, skip)
  }

  (verdict, Clock.monotonic() - start)
}

fn Expected.is_met_by(self, verdict: Verdict) -> Bool {
  match self {
    :safe => verdict is :safe
    :safe_after => verdict is :safe_after(_)
    :checks(text) => summary(verdict) == text
    :heading(text) => heading(verdict) == text
  }
}

pub fn heading(verdict: Verdict) -> Text { "{verdict}".lines()[0] }

// Returns the line of each check, without its indent, and with only its first range.
pub fn summary(verdict: Verdict) -> Text {
  lines = "{verdict}".lines()
  if verdict is not :safe_after(_) { return lines[0] }
  lines[1..lines.size - 1].map(line => line.trim().cut_text(" or ").0).join("; ")
}

// Finds what happens to a source's values at many lengths, by comparing the layouts at only a few.
//
// A value can be cut down to any shorter length that its layout has, or extended to any longer one.
// The destination is read in order, so whatever goes wrong at one length also goes wrong at each
// longer one, and if any value is valid, then one of the shortest is.
import ./compare { Failure, Findings, compare }
import ./layout { Layout }
import ./lengths { Lengths }

type Fault = invalid_value | padding_read

// The source has to have each of these lengths. The example of padding being read is one of the
// shortest. If there's none, the same goes for the example of an invalid value.
internal fn survey(source: Layout, destination: Layout, lengths: Lengths) -> Findings {
  var findings = compare(source, destination, lengths.longest)
  if lengths.shortest == lengths.longest { return findings }
  if findings.padding_read.take() is some(failure) {
    findings.padding_read = shortest_failure(source, destination, lengths, :padding_read, failure)
  } else if findings.invalid_value.take() is some(failure) {
    findings.invalid_value = shortest_failure(source, destination, lengths, :invalid_value, failure)
    if not findings.has_valid_value {
      findings.has_valid_value = compare(source, destination, lengths.shortest).has_valid_value
    }
  }

  findings
}

// Given one value with this fault, returns one that's as short as any. `guesses` is for tests, and
// changes only the time that it takes.
fn shortest_failure(
  source: Layout,
  destination: Layout,
  lengths: Lengths,
  fault: Fault,
  take known: Failure,
  guesses: Size = 2,
) -> Failure {
  var best = known, low = lengths.shortest, tries = 0
  while low <= best.value.size - lengths.step {
    // A walk usually finds the earliest failure. So the first try cuts the value off after it, and
    // the second shows that nothing shorter fails. If that's wrong, the rest go by halves.
    high = best.value.size - lengths.step
    guess = if tries < guesses {
      destination.lengths().first_from(best.offset + 1)
    } else {
      (low + high) / 2
    }

    length = lengths.first_from(guess.clamp(low, high))
    match take failure_at(source, destination, length, fault) {
      some(shorter) => best = shorter
      none => low = length + 1
    }

    tries += 1
  }

  best
}

fn failure_at(source: Layout, destination: Layout, length: Size, fault: Fault) -> Failure? {
  findings = compare(source, destination, length)
  match fault {
    :invalid_value => findings.invalid_value
    :padding_read => findings.padding_read
  }
}

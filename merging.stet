// Compares two layouts by way of simpler ones.
//
// An integer of the destination's merged cases stands in for one in each of them. If it can't fail,
// none of those can. If it can, that may be in only some of the cases, and the others mustn't get a
// check. So the layouts are then compared again, with the cases kept apart.
import ./compare { Findings, compare }
import ./layout { Layout, Simplified }

// Finds just what `compare` does, though its examples may be others.
internal fn compare_simplified(source: Layout, destination: Layout, length: Size) -> Findings {
  require source.lengths().has(length), destination.size <= length

  ours = source.simplified(length).layout
  var theirs = destination.simplified(length)
  var findings = compare(ours, theirs.layout, length)
  doubts = doubts_about(theirs, findings.can_fail)
  if findings.padding_read is none and doubts.has(true) {
    kinds = List<Size>.filled_by(doubts.size, number => number)
    theirs = destination.simplified(length, kinds)
    findings = compare(ours, theirs.layout, length)
  }

  can_fail = theirs.stand_ins.map(each => each is some(number) and findings.can_fail[number])
  Findings { ..findings, can_fail }
}

// Says for each integer whether its stand-in can fail, and stands in for another too.
fn doubts_about(simple: Simplified, can_fail: [Bool]) -> List<Bool> {
  var uses = List.filled(can_fail.size, 0)
  for each in simple.stand_ins {
    if each is some(number) { uses[number] += 1 }
  }

  simple.stand_ins.map(each => each is some(number) and can_fail[number] and uses[number] > 1)
}

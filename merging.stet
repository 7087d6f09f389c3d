// Compares two layouts by way of simpler ones.
//
// An integer of the destination's merged cases stands in for one in each of them. If it can't fail,
// none of those can. If it can, that may be in only some of the cases, and the others mustn't get a
// check. So the layouts are then compared again, with only those cases merged that the source can't
// tell apart.
import ./compare { Findings, Sightings, compare, compare_and_watch }
import ./layout { Layout, Simplified }
import ./tags { Choice, find_choices }

// Finds just what `compare` does, though its examples may be others.
internal fn compare_simplified(source: Layout, destination: Layout, length: Size) -> Findings {
  require source.lengths().has(length), destination.size <= length
  claim result.are_sound_and_complete(source, destination, length)

  if not source.may_shrink() { return compare_merged(source, destination, length) }
  compare_merged(source.simplified(length).layout, destination, length)
}

// The same, but only the destination is simplified.
fn compare_merged(source: Layout, destination: Layout, length: Size) -> Findings {
  require source.lengths().has(length), destination.size <= length
  claim result.are_sound_and_complete(source, destination, length)

  if not destination.may_shrink() { return compare(source, destination, length) }
  var theirs = destination.simplified(length)
  shared = shared_stand_ins(theirs)
  var choices = List<Choice>()
  if shared.has(true) { find_choices(destination, 0, edit choices) }
  watched = choices.filter_map(choice => theirs.stand_ins[choice.number])
  var (findings, sightings) = compare_and_watch(source, theirs.layout, length, watched)

  doubts = theirs.stand_ins.map(each => each is some(n) and shared[n] and findings.can_fail[n])
  if findings.padding_read is none and doubts.has(true) {
    finer = destination.simplified(length, kinds_of_cases(choices, theirs, doubts, sightings))
    if finer.layout != theirs.layout {
      findings = compare(source, finer.layout, length)
      theirs = finer
    }
  }

  can_fail = theirs.stand_ins.map(each => each is some(number) and findings.can_fail[number])
  Findings { ..findings, can_fail }
}

// Says which of the simple layout's integers stand in for more than one.
fn shared_stand_ins(simple: Simplified) -> List<Bool> {
  var uses = List.filled(simple.layout.integer_count, 0)
  for each in simple.stand_ins {
    if each is some(number) { uses[number] += 1 }
  }

  uses.map(count => count > 1)
}

// Gives a kind to each case that has an integer in doubt. The others can all be of one kind.
fn kinds_of_cases(
  choices: [Choice],
  simple: Simplified,
  doubts: [Bool],
  sightings: Sightings,
) -> List<Size> {
  var kinds = List<Size>.filled(doubts.size, 0)
  for choice in choices {
    in_doubt = choice.arms.map(arm => doubts[arm.first..arm.end].has(true))
    if not in_doubt.has(true) { continue }
    tag = simple.stand_ins[choice.number] else panic("a union that can fail keeps its tag")
    for i, kind in choice.kinds(sightings.source, sightings.pairs[tag]) {
      if in_doubt[i] { kinds[choice.arms[i].first] = kind }
    }
  }

  kinds
}

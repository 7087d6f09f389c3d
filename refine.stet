// Compares two layouts by way of the simpler ones that simplify.stet makes, and refines the
// destination if it was made too simple.
//
// An integer of the destination's merged cases stands in for one in each of them. If it can't fail,
// none of those can. If it can, that may be in only some of the cases, and the others mustn't get a
// check. So the layouts are then compared again, with only those cases merged that the source can't
// tell apart.
import ./compare { Findings, Sightings, compare, compare_and_watch }
import ./layout { CaseGroups, Layout, Simplified }
import ./tags { NumberedCase, NumberedUnion, find_unions }

// Finds just what `compare` does, though its examples may be others.
internal fn compare_simplified(source: Layout, destination: Layout, length: Size) -> Findings {
  require source.lengths().has(length), destination.size <= length
  claim result.are_sound_and_complete(source, destination, length)

  if not source.may_shrink() { return compare_and_refine(source, destination, length) }
  compare_and_refine(source.simplified(length).layout, destination, length)
}

// The same, but only the destination is simplified.
fn compare_and_refine(source: Layout, destination: Layout, length: Size) -> Findings {
  require source.lengths().has(length), destination.size <= length
  claim result.are_sound_and_complete(source, destination, length)

  if not destination.may_shrink() { return compare(source, destination, length) }
  coarse = destination.simplified(length)
  (findings, groups) = take compare_and_group(source, destination, coarse, length)
  if not groups.is_empty() {
    finer = destination.simplified(length, groups)
    if finer.layout != coarse.layout {
      return for_original(compare(source, finer.layout, length), finer)
    }
  }

  for_original(findings, coarse)
}

// Returns the findings for a coarse form of the destination. If those leave a doubt about which of
// its own integers can fail, it also returns the groups of cases that may stay merged.
fn compare_and_group(
  source: Layout,
  destination: Layout,
  coarse: Simplified,
  length: Size,
) -> (Findings, CaseGroups) {
  claim result.0.are_sound_and_complete(source, coarse.layout, length)

  shared = shared_stand_ins(coarse)
  var unions = List<NumberedUnion>()
  if shared.has(true) { find_unions(destination, 0, edit unions) }
  watched = unions.filter_map(union => coarse.stand_ins[union.number])
  (findings, sightings) = take compare_and_watch(source, coarse.layout, length, watched)

  // Where padding is read, there are no checks to make, so doubts don't matter.
  doubts = coarse.stand_ins.map(each => each is some(n) and shared[n] and findings.can_fail[n])
  if findings.padding_read is not none or not doubts.has(true) { return (findings, CaseGroups()) }
  (findings, group_doubtful_cases(unions, coarse, doubts, sightings))
}

// Turns the findings for a simplified destination into those for the one that it stands for.
fn for_original(take findings: Findings, simple: Simplified) -> Findings {
  can_fail = simple.stand_ins.map(each => each is some(number) and findings.can_fail[number])
  Findings { ..findings, can_fail }
}

// Says which of the simple layout's integers stand in for more than one.
fn shared_stand_ins(simple: Simplified) -> List<Bool> {
  var uses = List.filled(simple.layout.integer_count, 0)
  for each in simple.stand_ins {
    if each is some(number) { uses[number] += 1 }
  }

  uses.map(count => count > 1)
}

// Groups the cases of each union that has an integer in doubt. Those with none can share a group.
fn group_doubtful_cases(
  unions: [NumberedUnion],
  coarse: Simplified,
  doubts: [Bool],
  sightings: Sightings,
) -> CaseGroups {
  var groups = CaseGroups()
  for union in unions {
    if not union.cases.any(case => is_in_doubt(case, doubts)) { continue }
    tag = coarse.stand_ins[union.number] else panic("a union that can fail keeps its tag")
    var own = union.group_cases(sightings.source, sightings.pairs[tag])
    for i, case in union.cases {
      if not is_in_doubt(case, doubts) { own[i] = 0 }
    }

    groups[union.number] = own
  }

  groups
}

fn is_in_doubt(case: NumberedCase, doubts: [Bool]) -> Bool {
  doubts[case.first..case.end].has(true)
}

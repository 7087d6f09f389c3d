// Finds which of a union's cases the source can tell apart.
//
// Say that the tags of two cases always take the source to the same nodes. Then a source value with
// one case's tag is still a value with some tag of the other in its place. So if the cases have the
// same payload, its integers can fail in both or in neither.
import ./graph { Edge, Graph, NodeId, has_failed }
import ./integer { Integer, Interval }
import ./layout { Case, Layout }
import ./path { Pair }

// A union of the destination. Its number is its tag's, among the destination's integers.
internal data NumberedUnion { number: Size, tag: Integer, cases: List<NumberedCase> }

// A case, whose payload has the integers first..end.
internal data NumberedCase { tags: List<Interval>, first: Size, end: Size }

// Where the source has got to within a tag. Two have the same `history` if they began at the same
// node, and went on in the same way from the end of each element.
data Progress { history: Size, target: NodeId }

// Adds each union in a part whose integers are numbered from `first`.
internal fn find_unions(part: Layout, first: Size, edit out: List<NumberedUnion>) {
  match part.shape {
    :integer(_, _) => {}
    :array(element, _) | :slice(element, _) => find_unions(element, first, edit out)
    :record(members) => {
      var next = first
      for member in members {
        find_unions(member.layout, next, edit out)
        next += member.layout.integer_count
      }
    }
    :union(union) => {
      var cases = List<NumberedCase>(), next = first + 1
      for case in union.cases {
        find_unions(case.payload, next, edit out)
        cases.push(NumberedCase {
          tags: case.tags,
          first: next,
          end: next + case.payload.integer_count,
        })

        next += case.payload.integer_count
      }

      out.push(NumberedUnion { number: first, tag: union.tag, cases })
    }
  }
}

// Returns a group for each case, which is the same for two that the source can't tell apart.
// `pairs` are those at which a walk read a byte of the tag.
internal fn NumberedUnion.group_cases(self, source: Graph, pairs: Set<Pair>) -> List<Size> {
  // Plain bytes tell no tags apart.
  if pairs.all(pair => source.edges_of(pair.source).size == 1) {
    return List.filled(@cases.size, 0)
  }

  var ends = List.filled(@cases.size, List<Progress>())
  for (progress, index) in @follow_tags(source, pairs) { ends[index].push(progress) }

  var groups = Map<List<Progress>, Size>()
  ends.map(
    list => groups.get_or_insert(list.sorted_by(each => (each.history, each.target)), groups.size)
  )
}

// Returns everywhere that a tag can take the source, with the index of that tag's case.
fn NumberedUnion.follow_tags(self, source: Graph, pairs: Set<Pair>) -> List<(Progress, Size)> {
  // A graph is built from the end, so an integer's first node has the highest number.
  first = pairs.map(pair => pair.destination).max()
  (readers, tags) = (Set.of(pairs.map(pair => pair.source)), @graph())
  var states = Set<(Progress, NodeId)>(), histories = Map<(Int, Progress, NodeId), Size>()
  for pair in pairs {
    if pair.destination == first {
      states.add((Progress { history: states.size, target: pair.source }, tags.start))
    }
  }

  starts = states.size
  for index in 0..@tag.size {
    for (progress, own) in replace(edit states, Set()) {
      // What follows the end of an element depends on the offset, so each choice is tried.
      for node in source.settlings(progress.target).filter(each => readers.has(each)) {
        history = if node == progress.target {
          progress.history
        } else {
          histories.get_or_insert((index, progress, node), starts + histories.size)
        }

        for (target, next) in targets_of_both(source.edges_of(node), tags.edges_of(own)) {
          states.add((Progress { history, target }, next))
        }
      }
    }
  }

  states.map(
    ((progress, own)) => (progress, (tags.nodes[own].integer else panic("it's a payload")) - 1)
  )
}

// Returns a graph in which each case's tags lead to one byte, whose number is one more than the
// case's index.
fn NumberedUnion.graph(self) -> Graph {
  byte = Layout.integer(Integer { size: 1 })
  cases = @cases.map(case => Case { name: "", tags: case.tags, payload: byte })
  layout = Layout.union(@tag, cases, :packed) catch _ { panic("the tags came from a union") }
  Graph(layout, layout.size)
}

// Returns the targets of two nodes for each group of bytes that neither rejects.
fn targets_of_both(ours: [Edge], theirs: [Edge]) -> List<(NodeId, NodeId)> {
  var targets = List<(NodeId, NodeId)>(), at = 0, other_at = 0
  while ours.get(at) is some(edge) and theirs.get(other_at) is some(other) {
    if not has_failed(edge.target) and not has_failed(other.target) {
      targets.push((edge.target, other.target))
    }

    if edge.last <= other.last { at += 1 }
    if other.last <= edge.last { other_at += 1 }
  }

  targets
}

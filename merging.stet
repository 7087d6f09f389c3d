// Compares two layouts by way of simpler ones.
import ./compare { Findings, compare }
import ./layout { Layout }

// Finds just what `compare` does, though its examples may be others.
internal fn compare_simplified(source: Layout, destination: Layout, length: Size) -> Findings {
  require source.lengths().has(length), destination.size <= length

  compare(source.simplified(length), destination, length)
}

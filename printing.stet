// How a verdict is printed.
part of verdict

const shown_bytes = 24

Verdict is Shown {
  fn text(self) -> Text {
    match self {
      :safe => "always safe"
      :safe_after(conditions) => {
        var lines: List<Text> = ["safe after checking, in order, that:"]
        describe(conditions.checks, "  ", edit lines)
        lines.push("counterexample: {conditions.counterexample}")
        lines.join("\n")
      }
      :unusable(reason) => "unusable: {reason}"
    }
  }
}

Reason is Shown {
  fn text(self) -> Text {
    match self {
      :wrong_size(source, destination) =>
        "the source's size is {source}, and the destination's is {destination}"
      :wrong_lengths(source, destination) =>
        "the source's length is {source}, and the destination's is {destination}"
      :reads_padding(bad) => "padding would be read as data\ncounterexample: {bad}"
      :never_valid(bad) => "no source value is valid as the destination\ncounterexample: {bad}"
      :never_aligned(skip, source, destination) => {
        alignments = "the source's alignment is {source} and the destination's is {destination}"
        "a skip of {skip} never aligns the view, since {alignments}"
      }
    }
  }
}

Counterexample is Shown {
  fn text(self) -> Text {
    match self {
      :value(bad) => "{bad}"
      :length(length) => "a source of length {length}"
      :address(address) => "a source at the address {address}"
    }
  }
}

// Shows the bytes near the offset in hex, with "??" for padding and "..." where some are left out.
BadValue is Shown {
  fn text(self) -> Text {
    from = if @sample.size <= shown_bytes { 0 } else { max(@offset - shown_bytes / 2, 0) }
    to = min(from + shown_bytes, @sample.size)
    var words = @sample.slice(from, to).map(byte => byte.map(each => each.hex(2)) else "??")
    if from > 0 { words.insert(0, "... from +{from}:") }
    if to < @sample.size { words.push("...") }
    "[{words.join(" ")}], where {name_or(@name, "the value")} at +{@offset} is invalid"
  }
}

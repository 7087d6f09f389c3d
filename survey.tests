// Compares the one answer for every length with what a user would get by asking at each length.
import random { Rng }
import ./checks { checked_names, first_to_fail, value_checks }
import ./compare { compare }
import ./layout { View }
import ./model { random_layout, random_open_layout, random_style, random_value, read_as }
import ./reinterpret { BadValue, Verdict, between, check, check_prefix, uint8 }
import ./tests/layouts { byte_slice, flag }

// The drawn layouts are small, and do nothing new after this many bytes.
const horizon = 160

// Returns the layout with an array of `count` elements in place of any slice.
fn written_out(layout: Layout, count: Size) -> Layout {
  match layout.shape {
    :slice(element, _) => Layout.array(element, count)
    :record(members) if layout.is_open() => {
      var fields = List<(Text, Layout)>(), end = 0
      for member in members {
        fields.push(("", Layout.padding(member.offset - end)))
        fields.push((member.name, written_out(member.layout, count)))
        end = member.offset + member.layout.size
      }

      Layout.record(fields, :packed)
    }
    else => layout
  }
}

// Returns a fixed layout for each length up to the horizon, shortest first.
fn fixed_forms(layout: Layout) -> List<Layout> {
  tail = layout.tail else return [layout]
  var forms = List<Layout>()
  for count in tail.least..=(tail.most else horizon) {
    form = written_out(layout, count)
    if form.size > horizon { break }
    forms.push(form)
  }

  forms
}

// The source's lengths at which each thing happens, and the integers that are checked at any.
data Answers {
  fitting: List<Size> = [],
  misfits: List<Size> = [],
  with_padding_read: List<Size> = [],
  with_invalid_value: List<Size> = [],
  with_valid_value: List<Size> = [],
  checked: Set<Text> = Set(),
}

fn ask_at_each_length(source: Layout, destination: Layout, view: View) -> Answers {
  var answers = Answers {}
  targets = fixed_forms(destination)
  for form in fixed_forms(source) {
    length = form.size
    target = targets.last_where(
      each => each.size == length or (view == :prefix and each.size < length)
    ) else {
      answers.misfits.push(length)
      continue
    }

    answers.fitting.push(length)
    findings = compare(form, target, length)
    if findings.padding_read is not none { answers.with_padding_read.push(length) }
    if findings.invalid_value is not none { answers.with_invalid_value.push(length) }
    if findings.has_valid_value { answers.with_valid_value.push(length) }
    answers.checked.extend(checked_names(value_checks(target, findings.can_fail)))
  }

  answers
}

fn random_side(edit rng: Rng, scale: Size) -> Layout {
  style = random_style(edit rng)
  if rng.chance(0.2) { return random_layout(edit rng, rng.below(12), style) }
  random_open_layout(edit rng, scale, style)
}

fn judge(source: Layout, destination: Layout, view: View, skip: Size = 0) -> Verdict {
  match view {
    :whole => check(source, destination, skip)
    :prefix => check_prefix(source, destination, skip)
  }
}

fn expect_shortest_invalid(bad: BadValue, source: Layout, destination: Layout, answers: Answers) {
  expect bad.sample.size == answers.with_invalid_value.first()
  expect read_as(source, bad.sample.bytes()) == :valid
  expect read_as(destination, bad.sample.bytes()) == :invalid(bad.offset)
}

fn expect_same_as_each_length(source: Layout, destination: Layout, view: View) {
  (verdict, answers) =
    (judge(source, destination, view), ask_at_each_length(source, destination, view))
  is_misaligned = source.alignment < destination.alignment
  if answers.fitting.is_empty() {
    expect verdict is :unusable(:wrong_size(_, _) | :wrong_lengths(_, _))
  } else if answers.with_padding_read.first() is some(length) {
    :unusable(:reads_padding(bad)) = verdict else panic("padding is read")
    expect bad.sample.size == length and read_as(source, bad.sample.bytes()) == :valid
    expect read_as(destination, bad.sample.bytes()) == :undefined(bad.offset)
  } else if answers.with_valid_value.is_empty() {
    :unusable(:never_valid(bad)) = verdict else panic("no value is valid")
    expect_shortest_invalid(bad, source, destination, answers)
  } else if answers.checked.is_empty() and answers.misfits.is_empty() and not is_misaligned {
    expect verdict is :safe
  } else {
    :safe_after(conditions) = verdict else panic("it needs checks")
    checks = conditions.checks
    expect Set.of(checked_names(checks)) == answers.checked
    expect (checks[0] is :address_is_multiple_of(_)) == is_misaligned
    expect checks.find_where(each => each is :length_is(_))
      == if answers.misfits.is_empty() { none } else { Int(is_misaligned) }

    match conditions.counterexample {
      :value(bad) => expect_shortest_invalid(bad, source, destination, answers)
      :length(length) => expect answers.checked.is_empty() and length == answers.misfits.first()
      :address(_) => expect answers.checked.is_empty() and answers.misfits.is_empty()
    }
  }
}

test "one answer says just what asking at each length does" (seed: u64) {
  var rng = random.new(seed)
  for scale in 1..=5 {
    (source, destination) = (random_side(edit rng, scale), random_side(edit rng, scale))
    for view in View.all {
      expect_same_as_each_length(source, destination, view)

      // These aren't equal, so their graphs are really compared.
      expect judge(source, source.aligned_to(source.alignment), view) is :safe
    }
  }
}

// Tries any checks at each short length, against the model's reading of the bytes after the skip.
fn expect_exact_checks(edit rng: Rng, source: Layout, destination: Layout, skip: Size) {
  view = View.all[rng.below(2)]
  :safe_after(conditions) = judge(source, destination, view, skip) else return
  (ours, theirs) =
    (fixed_forms(source).map(form => form.size), fixed_forms(destination).map(form => form.size))
  for length in 0..60 {
    fits = theirs.any(size => skip + size == length or (view == :prefix and skip + size < length))
    noise = List.filled_by(length, _ => u8(rng.below(2)))
    if conditions.are_met(noise, 0) { expect ours.has(length) and fits }
    if not ours.has(length) { continue }

    value = random_value(edit rng, source, length)
    is_valid = fits and read_as(destination, value[skip..]) == :valid

    // The skipped bytes are made undefined, so that reading one fails the test.
    hidden = List<u8?>.filled_by(length, at => if at < skip { none } else { value[at] })
    expect (first_to_fail(conditions.checks, hidden) is none) == is_valid
    address = source.alignment * rng.between(1, 8)
    expect conditions.are_met(value.map(byte => byte else 0xaa), u64(address))
      == (is_valid and (address + skip) % destination.alignment == 0)
  }
}

test "the checks pass just the values that fit and are valid, and stay inside any buffer" (
  seed: u64,
) {
  var rng = random.new(seed)
  for scale in 1..=12 {
    (source, destination) = (random_side(edit rng, scale), random_side(edit rng, scale))
    for skip in [0, rng.between(1, 9)] { expect_exact_checks(edit rng, source, destination, skip) }
  }
}

test "some address that the source can have passes any check of the address" (seed: u64) {
  var rng = random.new(seed)
  for scale in 1..=12 {
    source = random_side(edit rng, scale).aligned_to(1 << rng.below(5))
    destination = random_side(edit rng, scale).aligned_to(1 << rng.below(5))
    view = View.all[rng.below(2)]
    :safe_after(conditions) = judge(source, destination, view, rng.below(20)) else continue
    if conditions.checks[0] is :address_plus_skip_is_multiple_of(skip, alignment) {
      addresses = List.filled_by(16, i => i * source.alignment)
      expect addresses.any(address => (address + skip) % alignment == 0)
    }
  }
}

test "apart from alignment, a skip gets the answer of a record that begins with padding" (
  seed: u64,
) {
  var rng = random.new(seed)
  for scale in 1..=5 {
    (source, destination) = (random_side(edit rng, scale), random_side(edit rng, scale))
    for skip in [0, rng.between(1, 12), max(source.size - destination.size, 1), 1 << 40] {
      made_up = Layout.record([("", Layout.padding(skip)), ("", destination)], :packed)
      for view in View.all {
        expect "{judge(source, destination.aligned_to(1), view, skip)}"
          == "{judge(source, made_up, view)}"
      }
    }
  }
}

fn flags_after(count: Size) -> Layout {
  flags = Layout.slice(flag())
  Layout.record([("head", Layout.padding(count)), ("flags", flags)])
}

test "the shortest failure is found from one that goes wrong much later" {
  (first, step, guesses) = (each(0, 1, 5, 1000, 1 << 40), each(1, 3), each(0..=2))
  (bytes, lengths) = (byte_slice(), Lengths { shortest: first, longest: first + (3 << 54), step })
  late = failure_at(bytes, flags_after(1 << 50), lengths.longest, :invalid_value)
    else panic("a byte can be 2")
  shortest = shortest_failure(bytes, flags_after(first), lengths, :invalid_value, late, guesses)
  expect shortest.value.size == first + step
}

// Compares the verdicts on random fixed layouts with the model.
import random
import ./checks { first_to_fail }
import ./model { random_layout, random_style, random_value, read_as }

// Tries what the verdict promises on some values, with the model.
fn expect_true_verdict(edit rng: random.Rng, answer: Verdict, source: Layout, destination: Layout) {
  for _ in 0..5 {
    value = random_value(edit rng, source)
    is_valid = read_as(destination, value) == :valid
    address = source.alignment * rng.between(1, 8)
    is_aligned = address % destination.alignment == 0
    match answer {
      :safe => expect is_valid and is_aligned
      :safe_after(conditions) => {
        expect (first_to_fail(conditions.checks, value) is none) == is_valid
        in_memory = value.map(each => each else 0xaa)
        expect conditions.are_met(in_memory, u64(address)) == (is_valid and is_aligned)
      }
      :unusable(:never_valid(_)) => expect not is_valid
      :unusable(_) => {}
    }
  }

  match answer {
    :safe_after(Conditions { counterexample: :value(bad), .. }) | :unusable(:never_valid(bad)) => {
      expect bad.sample.size == source.size and read_as(source, bad.sample.bytes()) == :valid
      expect read_as(destination, bad.sample.bytes()) == :invalid(bad.offset)
    }
    :unusable(:reads_padding(bad)) => {
      expect bad.sample.size == source.size and read_as(source, bad.sample.bytes()) == :valid
      expect read_as(destination, bad.sample.bytes()) == :undefined(bad.offset)
    }
    else => expect answer is not :unusable(_)
  }
}

test "every verdict and counterexample holds up against the model" (seed: u64) {
  var rng = random.new(seed)
  for size in 0..=64 by 2 {
    source = random_layout(edit rng, size, random_style(edit rng))
    destination = random_layout(edit rng, size, random_style(edit rng))
    expect_true_verdict(edit rng, check(source, destination), source, destination)
  }
}

test "every verdict on a prefix holds up against the model" (seed: u64) {
  var rng = random.new(seed)
  for size in 0..=32 by 2 {
    source = random_layout(edit rng, size, random_style(edit rng))
    destination = random_layout(edit rng, rng.between(0, size), random_style(edit rng))
    expect_true_verdict(edit rng, check_prefix(source, destination), source, destination)
  }
}

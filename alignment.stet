// Which of the source's addresses align a view that starts after a skip.
import ./checks { Check, Memory, run_check }
import ./layout { Alignment }

// Says whether the view is aligned at any address that the source can have.
internal fn can_align(guaranteed: Alignment, needed: Alignment, skip: Size) -> Bool {
  spec example = aligning_address(guaranteed, needed, skip)

  claim if result {
    0 < example <= 1 << 56 and example % guaranteed == 0 and (example + skip) % needed == 0
  } else {
    every address: Size { address % guaranteed != 0 or (address + skip) % needed != 0 }
  }

  proof if guaranteed < needed {
    carry_over(guaranteed, needed, needed - skip % needed, skip)
    prove every address: Size {
      address % guaranteed != 0 or (address + skip) % needed != 0 or skip % guaranteed == 0
    } by {
      carry_over(guaranteed, needed, address, skip)
    }
  } else {
    prove every address: Size { address % guaranteed != 0 or address % needed == 0 } by {
      carry_over(needed, guaranteed, address, 0)
    }
  }

  skip % min(guaranteed, needed) == 0
}

// If the view can be misaligned, returns a check of that and the first address after 0 that it
// stops.
internal fn address_check(guaranteed: Alignment, needed: Alignment, skip: Size) -> (Check, Size)? {
  claim if result is some((_, at)) { at % guaranteed == 0 and (at + skip) % needed != 0 }
  claim every memory: Memory {
    is_aligned = (memory.address + skip) % needed == 0
    match result {
      some((check, _)) => run_check(check, memory, 0) == if is_aligned { :passed } else { :stopped }
      none => is_aligned or memory.address < 0 or memory.address % guaranteed != 0
    }
  }

  if skip % needed != 0 {
    // If the skip aligns the view at the source's first address, it can't at the second too.
    address = if (guaranteed + skip) % needed == 0 { 2 * guaranteed } else { guaranteed }
    return (:address_plus_skip_is_multiple_of(skip, needed), address)
  }

  if guaranteed % needed != 0 { return (:address_is_multiple_of(needed), guaranteed) }
  none
}

// Two numbers whose sum has the larger alignment have the smaller one both or neither.
proof fn carry_over(small: Alignment, large: Alignment, a: Int, b: Int) {
  require small <= large, a >= 0, b >= 0
  claim if (a + b) % large == 0 { (a % small == 0) == (b % small == 0) }

  prove large % small == 0
}

internal spec fn aligning_address(guaranteed: Alignment, needed: Alignment, skip: Size) -> Int {
  max(guaranteed, needed - skip % needed)
}

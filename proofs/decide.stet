// Why the checks of the buffer and of its values are right together.
part of decide

proof fn add_in_bounds(
  early: [Check],
  late: [Check],
  source: Layout,
  destination: Layout,
  view: View,
) {
  require are_in_bounds(early, source, destination, view), are_within(late, destination.size)
  claim are_in_bounds(early + late, source, destination, view)

  prove every memory: Memory {
    if destination.size <= memory.bytes.size and memory.is_written() {
      run_checks(late, memory, 0) is not :read_padding
    }
  } by {
    checks_stay_in(late, destination.size, memory, 0)
  }
}

// Why the checks stop just the invalid values.
part of checks

internal proof fn run_both(first: [Check], second: [Check], memory: Memory, at: Int) {
  claim run_checks(first + second, memory, at)
    == run_checks(first, memory, at).then(run_checks(second, memory, at))

  prove (first + second).map(check => run_check(check, memory, at))
    == first.map(check => run_check(check, memory, at))
      + second.map(check => run_check(check, memory, at))
}

internal proof fn run_one(check: Check, memory: Memory, at: Int) {
  claim run_checks([check], memory, at) == run_check(check, memory, at)
}

proof fn run_up_to(checks: [Check], index: Int, memory: Memory, at: Int) {
  spec so_far = run_checks(checks[..index + 1], memory, at)

  require 0 <= index < checks.size

  claim so_far == run_checks(checks[..index], memory, at).then(run_check(checks[index], memory, at))
  claim so_far is :passed or run_checks(checks, memory, at) == so_far

  prove checks[..index + 1] == checks[..index] + [checks[index]],
    checks == checks[..index + 1] + checks[index + 1..]
  run_one(checks[index], memory, at)
  run_both(checks[..index], [checks[index]], memory, at)
  run_both(checks[..index + 1], checks[index + 1..], memory, at)
}

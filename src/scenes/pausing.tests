// Helpers that pause a command at each of its file operations, and do something else meanwhile.
import sim
import server/scenarios { CommandResult, run_command }

// Runs `second` while `first` is paused before one of its file operations, and the test is run for
// each. `limit` has to be more than it has, so in the last runs there's no pause and no second
// result. If `second` waits for the paused command, that goes on after `timeout`.
pub fn at_each_operation<A, B>(
  limit: Int,
  first: concurrent fn() -> A,
  second: concurrent fn(Int) -> B,
  timeout: Duration = 1m,
) -> (A, B?) {
  operation = each(1..=limit)
  (paused, during) = sim.pause_at_file_operation(operation, timeout, first, second)
  if operation == limit { expect during is none }  // So no operation was left out.
  (paused, during)
}

// The same for two commands. If the first isn't paused, the second comes after it.
pub fn interleave(
  limit: Int,
  first: Str,
  second: Str,
  timeout: Duration = 1m,
) -> (CommandResult, CommandResult) {
  (paused, during) =
    at_each_operation(limit, () => run_command(first), _ => run_command(second), timeout)
  (paused, during else run_command(second))
}

// The same, with either of them paused.
pub fn overlap(
  limit: Int,
  first: Str,
  second: Str,
  timeout: Duration = 1m,
) -> (CommandResult, CommandResult) {
  if each(true, false) { return interleave(limit, first, second, timeout) }
  (paused, during) = interleave(limit, second, first, timeout)
  (during, paused)
}

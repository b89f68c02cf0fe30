// Pauses a command just before one of its file operations, so that a test can interfere there.
import sim
import server/scenarios { CommandResult, run_command }

// A command that makes this many is taken never to end.
const max_operations = 1000

pub type Pause { operation: Int, was_reached: Bool = false }

// The first operation is number 1.
pub fn Pause.before(operation: Int) -> Pause { Pause { operation } }

// Runs a command, and calls `interfere` while it's paused. Returns none if the command ended first.
pub fn Pause.run(
  edit self,
  command: Str,
  interfere: concurrent fn(),
  input: [u8] = "",
) -> CommandResult? {
  (result, interference) = sim.pause_at_file_operation(
    @operation,
    1m,
    () => run_command(command, input: input),
    _ => interfere(),
  )

  @was_reached = interference is not none
  if @was_reached { result } else { none }
}

// Calls `attempt` with a pause before each operation from `first` on, until its command ends first.
pub fn at_each_file_operation(attempt: fn(edit Pause), first: Int = 1) {
  for operation in first..max_operations {
    var pause = Pause.before(operation)
    attempt(edit pause)
    if not pause.was_reached {
      expect operation > first
      return
    }
  }

  panic("the command never ended")
}

// Calls the Python module again if it crashes.
import runtime
import tasks
import ./table_file { ModuleError }

// This counts tries at one question, so a lookup can survive any number of crashes in all.
const max_tries = 5

// A crash is a panic in the call that it interrupts, and the next call rebuilds the table.
pub fn despite_crashes<R: Copy + Owned, E: Copy>(call: fn() -> R fails E) -> R {
  for _ in 0..max_tries {
    return tasks.isolated(() => call()) catch tasks.StopReport(_) {
      // This kind of stop means that a reply broke the port's guarded claim.
      if runtime.last_stop()?.kind == "Ensures" { fail ModuleError.wrong_answer }
      continue
    }
  }

  fail ModuleError.keeps_crashing
}

// Runs the command with the real Python module, for the tests in command_tests/.
import system { FakeDisk, FakeEnv, FakeLog, FakeStdout }

pub data Outcome { exit_code: u8 = 0, output: Text = "", errors: List<Text> = [] }

pub fn run(file: Str, citation: Str, as_of: Str? = none, currency: Bool = false) -> Outcome {
  var arguments: List<Text> = ["testdata/{file}", citation]
  if as_of is some(date) { arguments.append(["--as-of", date]) }
  if currency { arguments.push("--currency") }
  run_with(arguments)
}

pub fn run_with(take arguments: List<Text>) -> Outcome {
  with Env = FakeEnv.new(), Log = FakeLog.new(), Stdout, Console = FakeStdout.new() {
    with Fs, Disk, FileInfo, FileControl = FakeDisk.new() {
      Env.arguments = arguments
      exit_code = run_command()
      Outcome { exit_code, output: Stdout.out.utf8_lossy(), errors: Log.lines }
    }
  }
}

pub fn refused(exit_code: u8, message: Str) -> Outcome {
  Outcome { exit_code, errors: ["derivation: {message}"] }
}

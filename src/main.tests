// These tests run the real main on a fake terminal. Time is simulated, so waiting takes no time.
import sockets { FakeSignals }
import system { FakeDisk, FakeEnv, FakeLog, FakeStdin, FakeStdout, Stdout }
import tasks
import unix { FakeTerminal, SignalKind }

fn env_with_home() -> FakeEnv {
  var env = FakeEnv.new()
  env.vars["HOME"] = "/tmp"
  env
}

with Env = env_with_home(),
  Fs, Disk, FileInfo, FileControl = FakeDisk.new(),
  Log = FakeLog.new(),
  Signals = FakeSignals.new(),
  Stdin = FakeStdin { input: [], stays_open: true },
  Stdout, Console = FakeStdout.new(),
  Terminal = FakeTerminal.new()

test "q quits, and the terminal is put back" {
  // If the q were lost, the program would rightly keep running.
  run_as_written()
  Stdin.after(1s, "\r")
  Stdin.after(2s, "q")
  expect main() == 0 and Terminal.mode is :normal
  expect Stdout.out.contains("Little Wending")
}

test "Ctrl-C isn't a success" {
  run_as_written()
  Stdin.after(1s, "\x03")
  expect main() == 130
}

test "the terminal is put back after SIGTERM" {
  run_as_written()  // If the signal were lost, the program would rightly keep running.
  Signals.after(1s, :term)
  _ = main()
  expect Terminal.mode is :normal and Signals.exit_signal == :term
}

test "it says so if there's no terminal" {
  Terminal.attached = false
  expect main() == 1 and Log.lines.any(line => line.contains("can't use the terminal"))
}

test "it starts in the town that's asked for" {
  run_as_written()
  Env.arguments = ["8"]
  Stdin.after(1s, "\r")
  Stdin.after(2s, "q")
  expect main() == 0 and Stdout.out.contains("Great Standstill")
}

test "a town that doesn't exist is refused" {
  run_as_written()
  Env.arguments = [each("0", "9", "x")]
  expect main() == 2 and Stdout.out.is_empty()
}

test "with no home folder, it asks for a file" {
  Env.vars = Map()
  expect main() == 1 and Log.lines.any(line => line.contains("--save FILE"))
}

// A terminal that stays open, but takes only `room` more bytes once it has frozen.
type FreezingWindow {
  freezes_at: MonotonicTime? = none,
  room: Size = 0,
  // The program has made a write that blocks all of its tasks, so a real one would get no further.
  is_stuck: Bool = false,
}

fn FreezingWindow.take_up_to(edit self, size: Size) -> Size {
  if not (@freezes_at is some(time) and Clock.monotonic() >= time) { return size }
  taken = min(size, @room)
  @room -= taken
  taken
}

fn FreezingWindow.take_all(edit self, size: Size) {
  if @take_up_to(size) < size { @is_stuck = true }
}

fn FreezingWindow.freeze_after(edit self, delay: Duration, room: Size) {
  (@freezes_at, @room) = (Clock.monotonic() + delay, room)
}

fn FreezingWindow.has_blocked(self) -> Bool { @is_stuck }

shared port Window = FreezingWindow { take_up_to, take_all, freeze_after, has_blocked }

type WindowStdout {}

WindowStdout is Stdout {
  fn write(self, data: [u8]) { Window.take_all(data.size) }

  fn flush(self) -> Stdout.flush { :done }

  fn write_unbuffered(self, data: [u8], more_ms: Int) -> Stdout.write_unbuffered {
    taken = Window.take_up_to(data.size)
    if taken == data.size { return :done }
    _ = tasks.sleep(forever)
    if taken == 0 { return :canceled }
    _ = tasks.uncanceled(forever, () => tasks.sleep(Duration.from_ms(more_ms)))
    :torn(taken)
  }
}

table Key | text: Str {
  east    | "l"
  south   | "j"
  cone    | " "
  move    | "m"
  tip     | "t"
  next    | "n"
  logbook | "b"
  help    | "?"
}

// What else may reach the game between the freeze and the signal that ends it.
table Nudge | keys: Str | signal: SignalKind? {
  nothing   | ""        | none
  quit      | "q"       | none
  interrupt | "\x03"    | none
  suspend   | "\x1a"    | none
  repaint   | "\x0c"    | none
  resize    | ""        | :winch
  resume    | ""        | :cont
}

type Keys = List<Key> where it.size <= 12

const save_in_home = "/tmp/.woman-with-cones"

test "however the terminal freezes, a signal leaves the save that q would have" (
  keys: Keys,
  room: u8,
  nudge: Nudge,
  is_hangup: Bool,
) with Window = FreezingWindow {}, Stdout = WindowStdout {} {
  run_as_written()
  typed = "\r{keys.map(key => key.text).join("")}"
  Stdin.after(1s, "{typed}q")
  expect main() == 0
  after_q = Fs.files.swap_remove(save_in_home) else panic("q saves")

  Stdin.after(1s, typed)
  Window.freeze_after(1.5s, room)
  if not nudge.keys.is_empty() { Stdin.after(2s, nudge.keys) }
  if nudge.signal is some(signal) { Signals.after(2s, signal) }
  Signals.after(3s, if is_hangup { :hup } else { :term })
  always(
    () => not Window.has_blocked() or Fs.files.get(save_in_home) == after_q,
    () => { _ = main() },
  )

  expect Fs.files.get(save_in_home) == after_q
}

test "a last save that fails is reported before a frozen terminal can hold the game up"
    with Window = FreezingWindow {}, Stdout = WindowStdout {} {
  run_as_written()
  Env.arguments = ["--save", "nowhere/progress"]
  Window.freeze_after(1s, 0)
  Signals.after(2s, :term)
  with Terminal = WithoutStderr {} {
    always(() => not Window.has_blocked() or not Log.lines.is_empty(), () => { _ = main() })
  }

  expect Window.has_blocked() and Log.lines.any(line => line.contains("couldn't be saved"))
}

test "a last save that fails is reported once, wherever standard error goes" {
  run_as_written()
  Env.arguments = ["--save", "nowhere/progress"]
  signal = each(SignalKind.term, SignalKind.hup)
  Signals.after(1s, signal)
  _ = if each(false, true) {
    main()
  } else {
    with Terminal = WithoutStderr {} { main() }
  }

  expect Log.lines.count(line => line.contains("couldn't be saved")) == 1
  expect Signals.exit_signal == signal
}

// Standard error has been sent to a file.
type WithoutStderr {}

WithoutStderr is Terminal {
  forward size, set_exit_sequence, redirect_output, restore_output, set_input_mode

  fn is_terminal(self, of: unix.Stream) -> Bool { of is not :error }
}

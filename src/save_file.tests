// SaveFile by itself, on a fake disk. saving.tests and whose_file.tests run the whole program.
import system { FakeDisk }

with Fs, Disk, FileInfo, FileControl = FakeDisk.new()

// With only three different saves, someone else's often has the same bytes as one of this game's.
type Tips = Int where 0 <= it <= 2

fn app_with(tips: Tips) -> App {
  var app = App(1)
  for _ in 0..tips { app.game.take_tip() }
  app
}

fn save_with(tips: Tips) -> List<u8> { saves.encode(app_with(tips).saved()) }

fn try_to_save(file: SaveFile, tips: Tips) -> io.Error? {
  file.save(app_with(tips)) catch e { return e }
  none
}

// A save makes fewer calls on the disk than this.
const max_calls = 30

type CallCount = Int where 0 <= it <= max_calls

type Step =
  | save(Tips)
  | save_with_a_fault(Tips, after: CallCount)
  | save_while_unreadable(Tips)
  | replace(Tips)
  | empty
  | put_back
  | delete

test "whatever happens to the file, it's saved to just when it's missing or as the game left it" (
  first: Tips?,
  steps: List<Step>,
) {
  set_time_limit(120s)
  run_as_written()
  if first is some(tips) { Fs.write_file("progress", save_with(tips)) }
  (file, _) = SaveFile.open("progress")

  // What the game last read or wrote.
  var own = first.map(save_with)
  for step in steps {
    before: List<u8>? = Fs.files.get("progress")
    may_save = before is none or before == own
    match step {
      :save(tips) => if may_save {
        expect try_to_save(file, tips) is none and Fs.files.get("progress") == save_with(tips)
        own = save_with(tips)
      } else {
        expect try_to_save(file, tips)?.reason == :changed and Fs.files.get("progress") == before
      }
      :save_with_a_fault(tips, calls) => {
        Fs.failing_calls = [calls]
        error = try_to_save(file, tips)
        Fs.failing_calls = []
        if error is none or Fs.files.get("progress") != before {
          expect may_save and Fs.files.get("progress") == save_with(tips)
          own = save_with(tips)
        }
      }
      :save_while_unreadable(tips) => {
        Fs.read.answer_next(:failed(:denied))
        expect try_to_save(file, tips) is not none and Fs.files.get("progress") == before
      }
      :replace(tips) => Fs.write_file("progress", save_with(tips))
      :empty => Fs.write_file("progress", "")
      :put_back => if own is some(contents) { Fs.write_file("progress", contents) }
      :delete => io.remove("progress")
    }
  }
}

test "a save that fails partway isn't taken for a change, even if the file can't be read just then" {
  run_as_written()
  (file, _) = SaveFile.open("progress")
  if each(false, true) { file.save(app_with(0)) }

  // Every call fails from this one on.
  calls = each(0..=max_calls)
  Fs.failing_calls = List.filled(1, calls) + List.filled(max_calls, 0)
  error = try_to_save(file, 1)
  Fs.failing_calls = []
  if calls == max_calls { expect error is none }  // So no call was left out.

  expect try_to_save(file, 2) is none and Fs.files.get("progress") == save_with(2)
}

test "if a save that failed did reach the file, restoring the one before it is a change" {
  run_as_written()
  (file, _) = SaveFile.open("progress")
  file.save(app_with(0))
  Fs.failing_calls = [each(0..=max_calls)]
  _ = try_to_save(file, 1)
  Fs.failing_calls = []

  was_written = Fs.files.get("progress") == save_with(1)
  Fs.write_file("progress", save_with(0))
  expect try_to_save(file, 2)?.reason == if was_written { some(:changed) } else { none }
}

test "a pipe or a folder in the save's place counts as a change" {
  run_as_written()
  (file, _) = SaveFile.open("progress")
  if each(false, true) {
    file_details.make_pipe("progress", 0o666)
  } else {
    io.make_folders("progress")
  }

  expect try_to_save(file, 0)?.reason == :changed
}

test "a new save's mode goes by her umask, and one that she makes read-only is left alone" {
  run_as_written()
  (file, _) = SaveFile.open("progress")
  file.save(app_with(0))
  expect file_details.metadata("progress", follow: true)?.mode == 0o644

  file_details.chmod("progress", 0o444)
  expect try_to_save(file, each(0, 1))?.reason == :denied
  expect Fs.files.get("progress") == save_with(0)
}

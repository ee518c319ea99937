// These tests run the real main on a simulated machine, where it can be killed and started again.
import file_details
import io
import sim
import system { FakeDisk }
import unix
import extra/tui
import server/scenarios {
  HostProcess, becomes_true, main_host, read_file_bytes, remove_file, set_disk_fault, start_command,
  write_file,
}
import ./game { Game }
import ./main as program
import ./names
import ./playing { keys_to, road_named }
import ./town { TownNumber }
import ./walk { Direction }

const default_file = "/home/her/.woman-with-cones"

fn at_home(story: fn()) {
  scenarios.run(
    program.main,
    autostart: false,
    settings: ["HOME=/home/her"],
    files: [("/home/her/notes", "")],
    story,
  )
}

fn screen_of(process: HostProcess) -> Text {
  var pane = tui.Pane.new(80, 24, 0)
  _ = pane.push(process.terminal_output().bytes)
  pane.frame(0).text()
}

// Types the keys, and waits for the screen to show the text.
fn press(process: HostProcess, keys: Str, expected: Str) {
  process.type_text(keys)
  _ = becomes_true(1s, () => screen_of(process).contains(expected))
  expect screen_of(process).contains(expected)
}

// Starts a game, which always opens on the help page, and goes out into the town.
fn start(arguments: Str, in_town: Int) -> HostProcess {
  process = start_command(arguments, has_terminal: true)
  press(process, "", "The Woman with Cones")
  press(process, "\r", "town {in_town} of 8")
  process
}

fn wait_until_settled(process: HostProcess) {
  process.type_text("w")
  expect becomes_true(20s, () => screen_of(process).contains("Settled"))
}

fn quit(process: HostProcess) -> Int? {
  process.type_text("q")
  process.wait_for_exit(5s)
}

// The keys that set a cone on this road, in a town where she has just arrived.
fn keys_to_cone(number: TownNumber, name: Str) -> Text {
  game = Game(town.load(number))
  "{keys_to(game, road_named(game, name))} "
}

fn contents_of(file: Str) -> List<u8> { read_file_bytes(file) else panic("{file} is missing") }

test "shifting traffic carries on after a quit, and settles when it would have" with scenarios {
  at_home(() => {
    first = start("2", 2)
    press(first, "tt{keys_to_cone(2, "Ferry Alley")}.....", "You close Ferry Alley")
    expect quit(first) == 0
    saved = contents_of(default_file)
    expect quit(start("", 2)) == 0 and contents_of(default_file) == saved

    second = start("", 2)
    for shown in ["Shifting", "Ferry Alley is closed.", "▲ ▲ ▲ ▲ ▲ ·", "×"] {
      press(second, "", shown)
    }

    press(second, "{".".repeat(10)}b", "The logbook is empty.")
    press(second, "b", "Shifting…         ☆☆☆")
    press(second, ".", "Settled           ★★★")
    press(second, "", "The traffic has settled, 5h 14m better.")
    press(second, "b", "28:40:14  1 cone")
  })
}

test "it saves when it's ended by Ctrl-C, SIGTERM or SIGHUP, even in the logbook" with scenarios {
  (signal, code) =
    each((none, 130), (some(unix.SignalKind.term), 143), (some(unix.SignalKind.hup), 129))
  at_home(() => {
    first = start("--save progress", 1)
    press(first, "nlb", "The logbook is empty.")
    if signal is some(kind) { first.signal(kind) } else { first.type_text("\x03") }
    expect first.wait_for_exit(5s) == code

    press(start("--save progress", 2), "", "Abbey Lane has")
    expect read_file_bytes(default_file) is none
  })
}

test "Ctrl-Z saves, on every page" with scenarios {
  (keys, page) = each(("", "Abbey Lane has"), ("b", "The logbook is empty."), ("?", "six cones"))
  at_home(() => {
    process = start("", 1)
    press(process, "nl{keys}", page)
    process.type_text("\x1a")
    expect becomes_true(1s, () => read_file_bytes(default_file) is not none)
    process.signal(:kill)
    press(start("", 2), "", "Abbey Lane has")
  })
}

fn check_refused(file: Str, reason: Str) {
  before = read_file_bytes(file)
  refused = scenarios.run_command("--save {file}")
  expect refused.exit_code == 1 and refused.stdout.is_empty()
  expect refused.stderr.contains(file) and refused.stderr.contains(reason)
  expect start_command("--save {file}", has_terminal: true).wait_for_exit(5s) == 1
  expect read_file_bytes(file) == before
}

test "a file that's unreadable, damaged or against the rules is named and left alone"
    with scenarios {
  at_home(() => {
    expect quit(start("", 1)) == 0
    good = contents_of(default_file)
    write_file("greeting", "hello")
    check_refused("greeting", "damaged")
    write_file("blank", "")
    check_refused("blank", "damaged")
    write_file("half", good[..good.size / 2])
    check_refused("half", "damaged")

    var forged = saves.decode(good).saved()
    forged.game.traffic.closed.push(forged.game.traffic.routes[0].roads[0])
    write_file("forged", saves.encode(forged))
    check_refused("forged", "breaks a rule")

    write_file("private", good)
    main_host().edit_disk(disk => disk.denied = ["private"])
    check_refused("private", "can't read")
    check_refused("/home/her", "can't read")
  })
}

test "stars and trials outlast SIGKILL, and a town that's given is the one that opens"
    with scenarios {
  at_home(() => {
    first = start("", 1)
    press(first, keys_to_cone(1, "Jubilee Alley"), "★★★")
    scenarios.wait(1s)
    first.signal(:kill)

    second = start("5", 5)
    press(second, "", "★ 3 of 24")
    press(second, "pppp", "Jubilee Alley is closed.")
    press(second, "b", "30:34:31  1 cone")
  })
}

fn saved_game() -> Game { saves.decode(contents_of(default_file)).game }

test "a trial is saved when it's gained or bettered, even in a wait, and nothing else is"
    with scenarios {
  set_time_limit(120s)
  at_home(() => {
    process = start("4", 4)
    press(process, "lhtanpr", "Since the new shortcut")
    expect read_file_bytes(default_file) is none

    press(process, keys_to_cone(4, "Eel Lane"), "You close Eel Lane")
    game = saved_game()
    expect game.stars == 0 and names.exact_hours(game.logbook.trials[0].seconds) == "29:47:09"
    for keys in ["{keys_to(game, road_named(game, "Drovers Alley"))} ", " "] {
      press(process, keys, "Shifting")
      wait_until_settled(process)
    }

    expect names.exact_hours(saved_game().logbook.trials[0].seconds) == "29:20:49"
  })
}

test "in the next run, m takes the cone that was latest in the trial she goes back to"
    with scenarios {
  set_time_limit(120s)
  at_home(() => {
    first = start("4", 4)
    press(first, keys_to_cone(4, "Eel Lane"), "You close Eel Lane")
    game = saved_game()
    press(first, "{keys_to(game, road_named(game, "Quarry Street"))} ", "You close Quarry Street")
    wait_until_settled(first)
    press(first, "r", "Since the new shortcut")
    expect quit(first) == 0

    second = start("", 4)
    press(second, "bj", "Closed: Eel Lane, Quarry Street.")
    press(second, "\r", "You have gone back")
    to_alley = keys_to(saved_game(), road_named(game, "Drovers Alley"))
    press(second, "{to_alley}m", "from Quarry Street to Drovers Alley, and turn back 20 cars.")
    press(second, "", "Now           26h 24m")
    wait_until_settled(second)
    expect names.exact_hours(saved_game().traffic.total_seconds()) == "24:58:01"
  })
}

test "if saving fails she's told and plays on, and q's exit code goes by the last save"
    with scenarios {
  is_mended = each(false, true)
  at_home(() => {
    process = start("", 1)
    set_disk_fault(each(:full, :error))
    press(process, keys_to_cone(1, "Jubilee Alley"), "The game couldn't be saved")
    press(process, "", "Settled           ★★★")
    press(process, "b", "30:34:31  1 cone")
    if is_mended {
      set_disk_fault(:ok)
      expect quit(process) == 0
      press(start("", 1), "b", "30:34:31  1 cone")
    } else {
      expect quit(process) == 1
      expect screen_of(process).contains("cones: the game couldn't be saved")
    }
  })
}

test "the next save makes up for one that failed, and takes the warning down" with scenarios {
  at_home(() => {
    process = start("", 1)
    set_disk_fault(:full)
    press(process, keys_to_cone(1, "Jubilee Alley"), "The game couldn't be saved")
    set_disk_fault(:ok)
    press(process, "n{keys_to_cone(2, "Ferry Alley")}{".".repeat(16)}", "★ 6 of 24")
    expect not screen_of(process).contains("couldn't be saved")
    expect saves.decode(contents_of(default_file)).total_stars() == 6
  })
}

test "a signal in the middle of a slow save doesn't lose what was being saved" with scenarios {
  at_home(() => {
    process = start("", 1)
    set_disk_fault(:slow(200ms))
    process.type_text(keys_to_cone(1, "Jubilee Alley"))
    scenarios.wait(100ms)
    expect read_file_bytes(default_file) is none
    process.signal(:term)
    expect process.wait_for_exit(10s) == 143 and saved_game().stars == 3
  })
}

test "a kill, a power cut or a failing disk leaves the previous save or the new one"
    with scenarios {
  set_time_limit(120s)
  at_home(() => {
    var app = App(1)
    for direction in List.filled(5, Direction.east) + List.filled(7, Direction.south) {
      app.game.walk(direction)
    }

    previous = saves.encode(app.saved())
    write_file(default_file, previous)

    // A panic in the view undoes her key, and then even a save that works has no cone in it.
    may_panic = each(false, true)
    left_out: List<sim.FaultKind> = if may_panic { [] } else { [:task_panic] }
    exit_code = simulate(except: left_out, () => {
      process = start_command("", has_terminal: true)
      _ = becomes_true(1s, () => screen_of(process).contains("The Woman with Cones"))
      process.type_text("\r q")
      process.wait_for_exit(60s)
    })

    app.game.use_cone()
    found = contents_of(default_file)
    expect found == saves.encode(app.saved())
      or (found == previous and (exit_code != 0 or may_panic))
  })
}

test "a second game is refused a running game's file, and the first plays on" with scenarios {
  at_home(() => {
    first = start("", 1)
    check_refused(default_file, "another game")
    press(first, keys_to_cone(1, "Jubilee Alley"), "★★★")
    check_refused(default_file, "another game")
    main_host()
      .run_function(() => file_details.make_symlink("/home/her/.woman-with-cones", "alias"))
    check_refused("alias", "another game")
    expect quit(start("--save /home/her/another", 1)) == 0

    press(first, "n", "town 2 of 8")
    expect quit(first) == 0
    press(start("", 2), "", "★ 3 of 24")
  })
}

test "of several games that start at once, just one gets the file" with scenarios {
  set_time_limit(120s)
  at_home(() => simulate(only: [], () => {
    processes = List.filled_by(3, _ => start_command("", has_terminal: true))
    expect becomes_true(60s, () => processes.count(process => process.exit_code() == 1) == 2)
    winner = processes.first_where(process => process.exit_code() is none) else panic("all ended")
    winner.type_text("q")
    expect winner.wait_for_exit(60s) == 0
  }))
}

test "games that began with no folder to save in don't save over each other" with scenarios {
  at_home(() => {
    (first, second) = (start("--save later/progress", 1), start("--save later/progress", 1))
    write_file("later/notes", "")
    press(first, keys_to_cone(1, "Jubilee Alley"), "★★★")
    check_refused("later/progress", "another game")
    expect quit(first) == 0
    saved = contents_of("later/progress")
    expect quit(second) == 1 and contents_of("later/progress") == saved
  })
}

// Cones Jubilee Alley in a new game, and quits.
fn win_three_stars(arguments: Str) {
  process = start(arguments, 1)
  press(process, keys_to_cone(1, "Jubilee Alley"), "★★★")
  expect quit(process) == 0
}

fn check_quit_leaves_changed_file(process: HostProcess) {
  before = contents_of(default_file)
  expect quit(process) == 1 and contents_of(default_file) == before
  said = screen_of(process).replace("\n", "")
  expect said.contains(default_file) and said.contains("changed outside this game")
}

test "a backup that's restored during play is left alone" with scenarios {
  at_home(() => {
    win_three_stars("--save backup")
    process = start("", 1)
    write_file(default_file, contents_of("backup"))
    press(process, "n", "town 2 of 8")
    check_quit_leaves_changed_file(process)
    press(start("", 1), "", "★ 3 of 24")
  })
}

test "a game whose lock was deleted doesn't save over the one that got in" with scenarios {
  is_whole_folder = each(false, true)
  at_home(() => {
    first = start("", 1)
    if is_whole_folder {
      main_host().run_function(() => {
        io.remove_tree("/home/her")
        io.make_folders("/home/her")
      })
    } else {
      remove_file("{default_file}.lock")
    }

    win_three_stars("")
    press(first, "n", "town 2 of 8")
    check_quit_leaves_changed_file(first)
    press(start("", 1), "", "★ 3 of 24")
  })
}

test "she plays on while another file is in the save's place, and it's saved to once it's back"
    with scenarios {
  at_home(() => {
    process = start("", 1)
    press(process, keys_to_cone(1, "Baker Alley"), "You close Baker Alley")
    wait_until_settled(process)
    (game, aside) = (saved_game(), contents_of(default_file))
    write_file(default_file, "hello")
    press(process, "{keys_to(game, road_named(game, "Jubilee Alley"))}m", "★★★")
    press(process, "", "The game couldn't be saved")
    expect scenarios.read_file(default_file) == "hello"

    write_file(default_file, aside)
    expect quit(process) == 0
    next = start("", 1)
    press(next, "b", "Logbook  1 of 2")
    for shown in ["★ 3 of 24", "30:34:31", "39:20:44"] { press(next, "", shown) }
  })
}

test "a save that's replaced by a copy of itself is saved to as usual" with scenarios {
  at_home(() => {
    process = start("", 1)
    press(process, keys_to_cone(1, "Jubilee Alley"), "★★★")
    write_file("/home/her/copy", contents_of(default_file))
    main_host().run_function(() => io.rename("/home/her/copy", "/home/her/.woman-with-cones"))
    press(process, "n", "town 2 of 8")
    expect quit(process) == 0
    press(start("", 2), "", "★ 3 of 24")
  })
}

test "a save that's deleted during play is written again" with scenarios {
  at_home(() => {
    process = start("", 1)
    press(process, keys_to_cone(1, "Jubilee Alley"), "★★★")
    remove_file(default_file)
    expect quit(process) == 0
    press(start("", 1), "", "★ 3 of 24")
  })
}

// With only three different saves, someone else's often has the same bytes as one of this game's.
type Tips = Int where 0 <= it <= 2

fn app_with(tips: Tips) -> App {
  var app = App(1)
  for _ in 0..tips { app.game.take_tip() }
  app
}

fn save_with(tips: Tips) -> List<u8> { saves.encode(app_with(tips).saved()) }

fn try_to_save(file: SaveFile, tips: Tips) -> io.Error? {
  file.save(app_with(tips)) catch e { return e }
  none
}

// A save makes fewer calls on the disk than this.
const max_calls = 30

type CallCount = Int where 0 <= it <= max_calls

type Step =
  | save(Tips)
  | save_with_a_fault(Tips, after: CallCount)
  | save_while_unreadable(Tips)
  | replace(Tips)
  | empty
  | put_back
  | delete

test "whatever happens to the file, it's saved to just when it's missing or as the game left it" (
  first: Tips?,
  steps: List<Step>,
) with Fs, Disk, FileInfo, FileControl = FakeDisk.new() {
  run_as_written()
  if first is some(tips) { Fs.write_file("progress", save_with(tips)) }
  file = SaveFile.open("progress")

  // What the game last read or wrote.
  var own = first.map(save_with)
  for step in steps {
    before: List<u8>? = Fs.files.get("progress")
    may_save = before is none or before == own
    match step {
      :save(tips) => if may_save {
        expect try_to_save(file, tips) is none and Fs.files.get("progress") == save_with(tips)
        own = save_with(tips)
      } else {
        expect try_to_save(file, tips)?.reason == :changed and Fs.files.get("progress") == before
      }
      :save_with_a_fault(tips, calls) => {
        Fs.failing_calls = [calls]
        error = try_to_save(file, tips)
        Fs.failing_calls = []
        if error is none or Fs.files.get("progress") != before {
          expect may_save and Fs.files.get("progress") == save_with(tips)
          own = save_with(tips)
        }
      }
      :save_while_unreadable(tips) => {
        Fs.read.answer_next(:failed(:denied))
        expect try_to_save(file, tips) is not none and Fs.files.get("progress") == before
      }
      :replace(tips) => Fs.write_file("progress", save_with(tips))
      :empty => Fs.write_file("progress", "")
      :put_back => if own is some(contents) { Fs.write_file("progress", contents) }
      :delete => io.remove("progress")
    }
  }
}

test "a save that fails partway isn't taken for a change, even if the file can't be read just then"
    with Fs, Disk, FileInfo, FileControl = FakeDisk.new() {
  run_as_written()
  file = SaveFile.open("progress")
  if each(false, true) { file.save(app_with(0)) }

  // Every call fails from this one on.
  calls = each(0..=max_calls)
  Fs.failing_calls = List.filled(1, calls) + List.filled(max_calls, 0)
  error = try_to_save(file, 1)
  Fs.failing_calls = []
  if calls == max_calls { expect error is none }  // So no call was left out.

  expect try_to_save(file, 2) is none and Fs.files.get("progress") == save_with(2)
}

test "if a save that failed did reach the file, restoring the one before it is a change"
    with Fs, Disk, FileInfo, FileControl = FakeDisk.new() {
  run_as_written()
  file = SaveFile.open("progress")
  file.save(app_with(0))
  Fs.failing_calls = [each(0..=max_calls)]
  _ = try_to_save(file, 1)
  Fs.failing_calls = []

  was_written = Fs.files.get("progress") == save_with(1)
  Fs.write_file("progress", save_with(0))
  expect try_to_save(file, 2)?.reason == if was_written { some(:changed) } else { none }
}

test "of two games that save at once without a lock between them, just one succeeds"
    with scenarios {
  set_time_limit(120s)
  at_home(() => {
    first = start("1", 1)
    remove_file("{default_file}.lock")
    second = start("2", 2)
    set_disk_fault(:slow(200ms))
    for process in [first, second] { process.type_text("q") }
    codes = (first.wait_for_exit(60s), second.wait_for_exit(60s))
    winner = saves.decode(contents_of(default_file)).number
    expect codes == if winner == 1 { (0, 1) } else { (1, 0) }
  })
}

test "a pipe or a folder in the save's place counts as a change"
    with Fs, Disk, FileInfo, FileControl = FakeDisk.new() {
  run_as_written()
  file = SaveFile.open("progress")
  if each(false, true) {
    file_details.make_pipe("progress", 0o666)
  } else {
    io.make_folders("progress")
  }

  expect try_to_save(file, 0)?.reason == :changed
}

test "a new save's mode goes by her umask, and one that she makes read-only is left alone"
    with Fs, Disk, FileInfo, FileControl = FakeDisk.new() {
  run_as_written()
  file = SaveFile.open("progress")
  file.save(app_with(0))
  expect file_details.metadata("progress", follow: true)?.mode == 0o644

  file_details.chmod("progress", 0o444)
  expect try_to_save(file, each(0, 1))?.reason == :denied
  expect Fs.files.get("progress") == save_with(0)
}

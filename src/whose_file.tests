// What the whole program does when the save file is bad, another game's, or changed during play.
import file_details
import io
import unix
import server/scenarios {
  HostProcess, becomes_true, main_host, read_file_bytes, remove_file, set_disk_fault, start_command,
  write_file,
}
import ./playing { keys_to, road_named }
import ./saves
import ./whole_program {
  at_home, contents_of, default_file, keys_to_cone, press, quit, saved_game, screen_of, start,
  wait_until_settled,
}

fn check_refused(file: Str, reason: Str) {
  before = read_file_bytes(file)
  refused = scenarios.run_command("--save {file}")
  expect refused.exit_code == 1 and refused.stdout.is_empty()
  expect refused.stderr.contains(file) and refused.stderr.contains(reason)
  expect start_command("--save {file}", has_terminal: true).wait_for_exit(5s) == 1
  expect read_file_bytes(file) == before
}

// Cones Jubilee Alley in a new game, and quits.
fn win_three_stars(arguments: Str) {
  process = start(arguments, 1)
  press(process, keys_to_cone(1, "Jubilee Alley"), "★★★")
  expect quit(process) == 0
}

fn check_quit_leaves_changed_file(process: HostProcess) {
  before = contents_of(default_file)
  expect quit(process) == 1 and contents_of(default_file) == before
  said = screen_of(process).replace("\n", "")
  expect said.contains(default_file) and said.contains("changed outside this game")
}

test "a file that's unreadable, damaged or against the rules is named and left alone"
    with scenarios {
  at_home(() => {
    expect quit(start("", 1)) == 0
    good = contents_of(default_file)
    write_file("greeting", "hello")
    check_refused("greeting", "damaged")
    write_file("blank", "")
    check_refused("blank", "damaged")
    write_file("half", good[..good.size / 2])
    check_refused("half", "damaged")

    var forged = saves.decode(good).saved()
    forged.game.traffic.closed.push(forged.game.traffic.routes[0].roads[0])
    write_file("forged", saves.encode(forged))
    check_refused("forged", "breaks a rule")

    write_file("private", good)
    main_host().edit_disk(disk => disk.denied = ["private"])
    check_refused("private", "can't read")
    check_refused("/home/her", "can't read")
  })
}

test "a second game is refused a running game's file, and the first plays on" with scenarios {
  at_home(() => {
    first = start("", 1)
    check_refused(default_file, "another game")
    press(first, keys_to_cone(1, "Jubilee Alley"), "★★★")
    check_refused(default_file, "another game")
    main_host()
      .run_function(() => file_details.make_symlink("/home/her/.woman-with-cones", "alias"))
    check_refused("alias", "another game")
    expect quit(start("--save /home/her/another", 1)) == 0

    press(first, "n", "town 2 of 8")
    expect quit(first) == 0
    press(start("", 2), "", "★ 3 of 24")
  })
}

test "of several games that start at once, just one gets the file" with scenarios {
  set_time_limit(120s)
  at_home(() => simulate(only: [], () => {
    processes = List.filled_by(3, _ => start_command("", has_terminal: true))
    expect becomes_true(60s, () => processes.count(process => process.exit_code() == 1) == 2)
    winner = processes.first_where(process => process.exit_code() is none) else panic("all ended")
    winner.type_text("q")
    expect winner.wait_for_exit(60s) == 0
  }))
}

test "games that began with no folder to save in don't save over each other" with scenarios {
  at_home(() => {
    (first, second) = (start("--save later/progress", 1), start("--save later/progress", 1))
    write_file("later/notes", "")
    press(first, keys_to_cone(1, "Jubilee Alley"), "★★★")
    check_refused("later/progress", "another game")
    expect quit(first) == 0
    saved = contents_of("later/progress")
    expect quit(second) == 1 and contents_of("later/progress") == saved
  })
}

test "a game whose lock was deleted doesn't save over the one that got in" with scenarios {
  is_whole_folder = each(false, true)
  at_home(() => {
    first = start("", 1)
    if is_whole_folder {
      main_host().run_function(() => {
        io.remove_tree("/home/her")
        io.make_folders("/home/her")
      })
    } else {
      remove_file("{default_file}.lock")
    }

    win_three_stars("")
    press(first, "n", "town 2 of 8")
    check_quit_leaves_changed_file(first)
    press(start("", 1), "", "★ 3 of 24")
  })
}

test "of two games that save at once without a lock between them, just one succeeds"
    with scenarios {
  set_time_limit(120s)
  at_home(() => {
    first = start("1", 1)
    remove_file("{default_file}.lock")
    second = start("2", 2)
    set_disk_fault(:slow(200ms))
    for process in [first, second] { process.type_text("q") }
    codes = (first.wait_for_exit(60s), second.wait_for_exit(60s))
    winner = saves.decode(contents_of(default_file)).number
    expect codes == if winner == 1 { (0, 1) } else { (1, 0) }
  })
}

test "a backup that's restored during play is left alone" with scenarios {
  at_home(() => {
    win_three_stars("--save backup")
    process = start("", 1)
    write_file(default_file, contents_of("backup"))
    press(process, "n", "town 2 of 8")
    check_quit_leaves_changed_file(process)
    press(start("", 1), "", "★ 3 of 24")
  })
}

test "after Ctrl-C or a signal, a changed file is left alone and she's told once" with scenarios {
  (signal, code) =
    each((none, 130), (some(unix.SignalKind.term), 143), (some(unix.SignalKind.hup), 129))
  at_home(() => {
    process = start("", 1)
    press(process, "llllljjjjjj ", "★★★")
    write_file(default_file, "hello")
    if signal is some(kind) { process.signal(kind) } else { process.type_text("\x03") }
    expect process.wait_for_exit(5s) == code
    expect process.terminal_output().count("was changed outside this game") == 1
    expect scenarios.read_file(default_file) == "hello"
  })
}

fn suspend_and_bring_back(process: HostProcess) {
  process.type_text("\x1a")
  scenarios.wait(1s)
  process.signal(:cont)
  scenarios.wait(1s)
}

test "Ctrl-Z leaves a changed file alone and warns her, and saves once that has gone"
    with scenarios {
  at_home(() => {
    process = start("", 1)
    press(process, "nl", "Abbey Lane has")
    write_file(default_file, "hello")
    suspend_and_bring_back(process)
    press(process, "", "The game couldn't be saved")
    expect scenarios.read_file(default_file) == "hello"

    remove_file(default_file)
    suspend_and_bring_back(process)
    press(process, "", "Abbey Lane has")
    expect not screen_of(process).contains("couldn't be saved")
    expect saved_game().town.name == "Tarry Green" and saved_game().road() == 0
  })
}

test "she plays on while another file is in the save's place, and it's saved to once it's back"
    with scenarios {
  at_home(() => {
    process = start("", 1)
    press(process, keys_to_cone(1, "Baker Alley"), "You close Baker Alley")
    wait_until_settled(process)
    (game, aside) = (saved_game(), contents_of(default_file))
    write_file(default_file, "hello")
    press(process, "{keys_to(game, road_named(game, "Jubilee Alley"))}m", "★★★")
    press(process, "", "The game couldn't be saved")
    expect scenarios.read_file(default_file) == "hello"

    write_file(default_file, aside)
    expect quit(process) == 0
    next = start("", 1)
    press(next, "b", "Logbook  1 of 2")
    for shown in ["★ 3 of 24", "30:34:31", "39:20:44"] { press(next, "", shown) }
  })
}

test "a save that's replaced by a copy of itself is saved to as usual" with scenarios {
  at_home(() => {
    process = start("", 1)
    press(process, keys_to_cone(1, "Jubilee Alley"), "★★★")
    write_file("/home/her/copy", contents_of(default_file))
    main_host().run_function(() => io.rename("/home/her/copy", "/home/her/.woman-with-cones"))
    press(process, "n", "town 2 of 8")
    expect quit(process) == 0
    press(start("", 2), "", "★ 3 of 24")
  })
}

test "a save that's deleted during play is written again" with scenarios {
  at_home(() => {
    process = start("", 1)
    press(process, keys_to_cone(1, "Jubilee Alley"), "★★★")
    remove_file(default_file)
    expect quit(process) == 0
    press(start("", 1), "", "★ 3 of 24")
  })
}

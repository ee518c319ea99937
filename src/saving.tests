// When the whole program saves, what a failure does, and what the next run then finds.
import sim
import unix
import server/scenarios { becomes_true, read_file_bytes, set_disk_fault, start_command, write_file }
import ./app { App }
import ./names
import ./playing { keys_to, road_named }
import ./saves
import ./walk { Direction }
import ./whole_program {
  at_home, contents_of, default_file, keys_to_cone, press, quit, saved_game, screen_of, start,
  wait_until_settled,
}

test "a trial is saved when it's gained or bettered, even in a wait, and nothing else is"
    with scenarios {
  set_time_limit(120s)
  at_home(() => {
    process = start("4", 4)
    press(process, "lhtanpr", "Since the new shortcut")
    expect read_file_bytes(default_file) is none

    press(process, keys_to_cone(4, "Eel Lane"), "You close Eel Lane")
    game = saved_game()
    expect game.stars == 0 and names.exact_hours(game.logbook.trials[0].seconds) == "29:47:09"
    for keys in ["{keys_to(game, road_named(game, "Drovers Alley"))} ", " "] {
      press(process, keys, "Shifting")
      wait_until_settled(process)
    }

    expect names.exact_hours(saved_game().logbook.trials[0].seconds) == "29:20:49"
  })
}

test "stars and trials outlast SIGKILL, and a town that's given is the one that opens"
    with scenarios {
  at_home(() => {
    first = start("", 1)
    press(first, keys_to_cone(1, "Jubilee Alley"), "★★★")
    scenarios.wait(1s)
    first.signal(:kill)

    second = start("5", 5)
    press(second, "", "★ 3 of 24")
    press(second, "pppp", "Jubilee Alley is closed.")
    press(second, "b", "30:34:31  1 cone")
  })
}

test "Ctrl-Z saves, on every page" with scenarios {
  (keys, page) = each(("", "Abbey Lane has"), ("b", "The logbook is empty."), ("?", "six cones"))
  at_home(() => {
    process = start("", 1)
    press(process, "nl{keys}", page)
    process.type_text("\x1a")
    expect becomes_true(1s, () => read_file_bytes(default_file) is not none)
    process.signal(:kill)
    press(start("", 2), "", "Abbey Lane has")
  })
}

test "it saves when it's ended by Ctrl-C, SIGTERM or SIGHUP, even in the logbook" with scenarios {
  (signal, code) =
    each((none, 130), (some(unix.SignalKind.term), 143), (some(unix.SignalKind.hup), 129))
  at_home(() => {
    first = start("--save progress", 1)
    press(first, "nlb", "The logbook is empty.")
    if signal is some(kind) { first.signal(kind) } else { first.type_text("\x03") }
    expect first.wait_for_exit(5s) == code

    press(start("--save progress", 2), "", "Abbey Lane has")
    expect read_file_bytes(default_file) is none
  })
}

test "a signal in the middle of a slow save doesn't lose what was being saved" with scenarios {
  at_home(() => {
    process = start("", 1)
    set_disk_fault(:slow(200ms))
    process.type_text(keys_to_cone(1, "Jubilee Alley"))
    scenarios.wait(100ms)
    expect read_file_bytes(default_file) is none
    process.signal(:term)
    expect process.wait_for_exit(10s) == 143 and saved_game().stars == 3
  })
}

test "if saving fails she's told and plays on, and q's exit code goes by the last save"
    with scenarios {
  is_mended = each(false, true)
  at_home(() => {
    process = start("", 1)
    set_disk_fault(each(:full, :error))
    press(process, keys_to_cone(1, "Jubilee Alley"), "The game couldn't be saved")
    press(process, "", "Settled           ★★★")
    press(process, "b", "30:34:31  1 cone")
    if is_mended {
      set_disk_fault(:ok)
      expect quit(process) == 0
      press(start("", 1), "b", "30:34:31  1 cone")
    } else {
      expect quit(process) == 1
      expect screen_of(process).contains("cones: the game couldn't be saved")
    }
  })
}

test "the next save makes up for one that failed, and takes the warning down" with scenarios {
  at_home(() => {
    process = start("", 1)
    set_disk_fault(:full)
    press(process, keys_to_cone(1, "Jubilee Alley"), "The game couldn't be saved")
    set_disk_fault(:ok)
    press(process, "n{keys_to_cone(2, "Ferry Alley")}{".".repeat(16)}", "★ 6 of 24")
    expect not screen_of(process).contains("couldn't be saved")
    expect saves.decode(contents_of(default_file)).total_stars() == 6
  })
}

test "a kill, a power cut or a failing disk leaves the previous save or the new one"
    with scenarios {
  set_time_limit(120s)
  at_home(() => {
    var app = App(1)
    for direction in List.filled(5, Direction.east) + List.filled(7, Direction.south) {
      app.game.walk(direction)
    }

    previous = saves.encode(app.saved())
    write_file(default_file, previous)

    // A panic in the view undoes her key, and then even a save that works has no cone in it.
    may_panic = each(false, true)
    left_out: List<sim.FaultKind> = if may_panic { [] } else { [:task_panic] }
    exit_code = simulate(except: left_out, () => {
      process = start_command("", has_terminal: true)
      _ = becomes_true(1s, () => screen_of(process).contains("The Woman with Cones"))
      process.type_text("\r q")
      process.wait_for_exit(60s)
    })

    app.game.use_cone()
    found = contents_of(default_file)
    expect found == saves.encode(app.saved())
      or (found == previous and (exit_code != 0 or may_panic))
  })
}

test "shifting traffic carries on after a quit, and settles when it would have" with scenarios {
  at_home(() => {
    first = start("2", 2)
    press(first, "tt{keys_to_cone(2, "Ferry Alley")}.....", "You close Ferry Alley")
    expect quit(first) == 0
    saved = contents_of(default_file)
    expect quit(start("", 2)) == 0 and contents_of(default_file) == saved

    second = start("", 2)
    for shown in ["Shifting", "Ferry Alley is closed.", "▲ ▲ ▲ ▲ ▲ ·", "×"] {
      press(second, "", shown)
    }

    press(second, "{".".repeat(10)}b", "The logbook is empty.")
    press(second, "b", "Shifting…         ☆☆☆")
    press(second, ".", "Settled           ★★★")
    press(second, "", "The traffic has settled, 5h 14m better.")
    press(second, "b", "28:40:14  1 cone")
  })
}

test "in the next run, m takes the cone that was latest in the trial she goes back to"
    with scenarios {
  set_time_limit(120s)
  at_home(() => {
    first = start("4", 4)
    press(first, keys_to_cone(4, "Eel Lane"), "You close Eel Lane")
    game = saved_game()
    press(first, "{keys_to(game, road_named(game, "Quarry Street"))} ", "You close Quarry Street")
    wait_until_settled(first)
    press(first, "r", "Since the new shortcut")
    expect quit(first) == 0

    second = start("", 4)
    press(second, "bj", "Closed: Eel Lane, Quarry Street.")
    press(second, "\r", "You have gone back")
    to_alley = keys_to(saved_game(), road_named(game, "Drovers Alley"))
    press(second, "{to_alley}m", "from Quarry Street to Drovers Alley, and turn back 20 cars.")
    press(second, "", "Now           26h 24m")
    wait_until_settled(second)
    expect names.exact_hours(saved_game().traffic.total_seconds()) == "24:58:01"
  })
}

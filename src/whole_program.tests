// Helpers for the tests that run the real main on a simulated machine, where it can be killed and
// started again.
import extra/tui
import server/scenarios { HostProcess, becomes_true, read_file_bytes, start_command }
import ./game { Game }
import ./main as program
import ./playing { keys_to, road_named }
import ./saves
import ./town { TownNumber }

pub const default_file = "/home/her/.woman-with-cones"

pub fn at_home(story: fn()) {
  scenarios.run(
    program.main,
    autostart: false,
    settings: ["HOME=/home/her"],
    files: [("/home/her/notes", "")],
    story,
  )
}

pub fn screen_of(process: HostProcess) -> Text {
  var pane = tui.Pane.new(80, 24, 0)
  _ = pane.push(process.terminal_output().bytes)
  pane.frame(0).text()
}

// Types the keys, and waits for the screen to show the text.
pub fn press(process: HostProcess, keys: Str, expected: Str) {
  process.type_text(keys)
  _ = becomes_true(1s, () => screen_of(process).contains(expected))
  expect screen_of(process).contains(expected)
}

// Starts a game, which always opens on the help page, and goes out into the town.
pub fn start(arguments: Str, in_town: Int) -> HostProcess {
  process = start_command(arguments, has_terminal: true)
  press(process, "", "The Woman with Cones")
  press(process, "\r", "town {in_town} of 8")
  process
}

pub fn wait_until_settled(process: HostProcess) {
  process.type_text("w")
  expect becomes_true(20s, () => screen_of(process).contains("Settled"))
}

pub fn quit(process: HostProcess) -> Int? {
  process.type_text("q")
  process.wait_for_exit(5s)
}

// The keys that set a cone on this road, in a town where she has just arrived.
pub fn keys_to_cone(number: TownNumber, name: Str) -> Text {
  game = Game(town.load(number))
  "{keys_to(game, road_named(game, name))} "
}

pub fn contents_of(file: Str) -> List<u8> { read_file_bytes(file) else panic("{file} is missing") }

pub fn saved_game() -> Game { saves.decode(contents_of(default_file)).game }

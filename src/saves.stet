// The bytes of a save: her progress, and then its checksum.
import bytes
import crc
import ./app { App, SavedApp }

pub table BadSave | message: LogLine {
  damaged         | "it's damaged, or isn't a saved game"
  breaks_a_rule   | "it breaks a rule of the game"
}

const checksum_size = 4

pub fn encode(saved: SavedApp) -> List<u8> {
  claim unpack(result) == saved

  var contents = bytes.encode(saved)
  contents.extend(crc.crc32c(0, contents).le_bytes())
  contents
}

pub fn decode(contents: [u8]) -> App {
  saved = unpack(contents) else fail BadSave.damaged
  App.resume(saved) else fail BadSave.breaks_a_rule
}

fn unpack(contents: [u8]) -> SavedApp? {
  end = try Size.of(contents.size - checksum_size)
  if contents.le32(end) != crc.crc32c(0, contents[..end]) { return none }
  bytes.try_decode<SavedApp>(contents[..end])
}

// A copy of the ledger, which saves replaying the journal from its start. It's used if it's intact
// and the journal still begins with the lines that it was made from. It also shows how many lines
// the journal once had.
import bytes { Bytes }
import crc
import io
import ./ledger { Ledger }

// Identifies the journal's first lines.
pub data Prefix { line_count: Int = 0, size: Size = 0, checksum: u32 = 0 }

pub fn Prefix.add_line(edit self, line: [u8]) {
  @line_count += 1
  @size += line.size + 1
  @checksum = crc.crc32(crc.crc32(@checksum, line), "\n")
}

pub data Checkpoint { covers: Prefix, ledger: Ledger }
Checkpoint is Bytes { is_saved = true }

fn path_in(folder: Path) -> Path { "{folder}/checkpoint" }

pub fn save(folder: Path, checkpoint: Checkpoint) {
  var contents = bytes.encode(checkpoint)
  contents.put_be32(crc.crc32(0, contents))
  io.save(path_in(folder), contents, durable: false)
}

pub fn remove(folder: Path) { io.remove(path_in(folder)) }

// Returns none if there's no checkpoint, or it's damaged.
pub fn load(folder: Path) -> Checkpoint? {
  contents = io.read(path_in(folder)) catch io.Error { reason: :missing, .. } { return none }
  end = try Size.of(contents.size - 4)
  if contents.be32(end) != crc.crc32(0, contents[..end]) { return none }
  bytes.try_decode<Checkpoint>(contents[..end])
}

pub fn Prefix.begins(self, journal: Path) -> Bool {
  var checksum: u32 = 0
  io.open(journal).read_with(max_bytes: @size, piece => { checksum = crc.crc32(checksum, piece) })

  checksum == @checksum
}

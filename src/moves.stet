// Completing a move that a power cut interrupted.
import io

// A power cut in the middle of a move can leave a file with both names. The old one has to go, or
// the file would be dealt with twice, and a check flagged as a copy of itself.
pub fn finish_move(from: Path, to: Path) {
  if not io.is_same_file(from, to) { return }
  io.sync_parent(to)
  io.remove(from)
}

// Saves a click's sound in place of the last one.
import io
import system

// Like `io.save` with `durable: false`, this replaces the file in one step, so a player never sees
// a part of it. The bytes are followed by zeros, up to `size`.
pub fn save(path: Path, bytes: [u8], size: Size) {
  require size >= bytes.size

  if not replace_plain_file(path, bytes, size) {
    io.save(path, bytes + List.filled(size - bytes.size, u8(0)), durable: false)
  }
}

// Takes the steps of a save, but reserves the new file's space before writing it. Otherwise ext4
// has to find that space during the rename, which makes a save four times as slow. Space
// that's reserved reads as zeros, so those needn't be written. Returns false in
// any unusual case, so that `io.save` can handle it or say what's wrong.
fn replace_plain_file(path: Path, bytes: [u8], size: Size) -> Bool {
  is_file = (io.stat_no_follow(path) catch _ { return false })?.kind == :file
  if size == 0 or not is_file { return false }
  name = path.name() else return false
  :ok(folder) = Disk.open_to_change(:path(path)) else return false
  :ok(draft) = Disk.draft(folder, name.bytes, :writable, none) else return false

  is_saved = Disk.reserve(draft, 0, size) is :done
    and Disk.write_at(draft, 0, bytes) is :done
    and Disk.publish(draft, even_if_canceled: false, stays_open: false) is :done
  if not is_saved { _ = Disk.unlink(draft) }
  is_saved
}

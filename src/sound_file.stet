// Saves each click's sound in place of the last one.
//
// Like `io.save` with `durable: false`, a save replaces the file in one step, so a player never
// sees a part of it. This takes the same steps, but does the slow ones while the sound is being
// made. In any unusual case it calls `io.save`, which can handle it or say what's wrong.
import io
import system { OpenFile }

// `replaced` is the file before the latest. Its space is only freed when it's closed.
pub type SoundFile { path: Path, draft: Draft? = none, replaced: OpenFile? = none }

// A draft's folder has to stay open for as long as it does.
type Draft { file: OpenFile, folder: OpenFile }

pub fn SoundFile.new(take path: Path) -> SoundFile { SoundFile { path } }

// Does the part of a save that doesn't need the sound. A `save` has to follow.
pub fn SoundFile.prepare(edit self) {
  @replaced = none
  @draft = start_draft(@path)
}

fn start_draft(path: Path) -> Draft? {
  // Such a path names a folder, but its `name` would leave the slash out.
  if path.display().ends_with("/") { return none }

  found = io.stat_no_follow(path) catch _ { return none }
  if found is some(stat) and stat.kind != :file { return none }

  name = try path.name()
  :ok(folder) = Disk.open_to_change(:path(path)) else return none
  :ok(file) = Disk.draft(folder, name.bytes, :writable, none) else return none
  Draft { file, folder }
}

// The bytes are followed by zeros, up to `size`.
pub fn SoundFile.save(edit self, bytes: [u8], size: Size) {
  require size > 0, size >= bytes.size

  if not @finish_draft(bytes, size) {
    io.save(@path, bytes + List.filled(size - bytes.size, u8(0)), durable: false)
  }
}

// This reserves the file's space before writing it. Otherwise ext4 has to find that space during
// the rename, which makes a save four times as slow. Reserved space reads as zeros, so those aren't
// written.
fn SoundFile.finish_draft(edit self, bytes: [u8], size: Size) -> Bool {
  draft = @draft.take() else return false
  if take Disk.open(:path(@path), :read, :default) is :ok(file) { @replaced = file }

  is_saved = Disk.reserve(draft.file, 0, size) is :done
    and Disk.write_at(draft.file, 0, bytes) is :done
    and Disk.publish(draft.file, even_if_canceled: false, stays_open: false) is :done
  if not is_saved {
    _ = Disk.unlink(draft.file)
    @replaced = none
  }

  is_saved
}

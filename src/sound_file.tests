import file_details
import system { FakeDisk }

with Fs, Disk, FileInfo, FileControl = FakeDisk.new()

fn SoundFile.store(edit self, bytes: [u8]) {
  @prepare()
  @save(bytes, bytes.size)
}

fn saved(bytes: [u8]) -> SoundFile {
  var file = SoundFile.new("echo.wav")
  file.store(bytes)
  file
}

test "a second sound replaces the first by the quick route, and leaves nothing else behind" {
  var file = saved("a long sound")
  file.prepare()
  expect io.read("echo.wav") == "a long sound".bytes
  expect file.finish_draft("short", 5)
  expect io.read("echo.wav") == "short".bytes and io.list_names(".") == ["echo.wav"]
}

test "a link stays, and the file that it leads to is replaced" {
  io.save("real.wav", "one")
  file_details.make_symlink("real.wav", "echo.wav")
  _ = saved("two")
  expect io.read("real.wav") == "two".bytes
}

test "a full disk is reported, and keeps the last sound" {
  var file = saved("one")
  Fs.free_bytes = 0
  expect file.store("a longer sound") fails io.Error { reason: :full, .. }
  expect io.read("echo.wav") == "one".bytes and io.list_names(".") == ["echo.wav"]
}

test "a disk that can't reserve space still saves" {
  var file = saved("one")
  Disk.reserve.answer_next(:failed(:unsupported))
  file.store("two")
  expect io.read("echo.wav") == "two".bytes and io.list_names(".") == ["echo.wav"]
}

test "the file is filled out with zeros, whether it's new or not" {
  var file = SoundFile.new("echo.wav")
  for _ in 0..2 {
    file.prepare()
    file.save([1, 2], 5)
    expect io.read("echo.wav") == [1, 2, 0, 0, 0]
  }
}

test "two games can save to one file at the same time, and the last to finish wins" {
  var first = saved("zero"), second = SoundFile.new("echo.wav")
  first.prepare()
  second.prepare()
  second.save("two", 3)
  first.save("one", 3)
  expect io.read("echo.wav") == "one".bytes and io.list_names(".") == ["echo.wav"]
}

// Makes one of each kind of thing that the path could name.
fn furnish() {
  io.make_folders("place/folder")
  io.save("place/file", "old")
  io.save("place/locked", "old")
  file_details.chmod("place/locked", 0o444)
  file_details.make_symlink("file", "place/link")
  file_details.make_symlink("folder", "place/shortcut")
  file_details.make_symlink("gone", "place/dangling")
}

// Returns why a save failed, if it did, and the files that it left.
fn outcome(save: fn() fails io.Error) -> (Text, Map<Text, List<u8>>) {
  furnish()
  var failure = ""
  save() catch e { failure = "{e}" }
  files = copy Fs.files
  io.remove_tree("place")
  (failure, files)
}

test "whatever the path names and however it's spelled, a save ends just as io.save does" {
  name = each("file", "locked", "folder", "link", "shortcut", "dangling", "new")
  before = each("place/", "./place//", "place/folder/../", "place/file/../")
  after = each("", "/", "//", "/.", "/./", "/..", "/a.wav", "/a.wav/", " ", "\n")
  path = system.any_path("{before}{name}{after}")
  var file = SoundFile.new(path)
  expect outcome(() => file.store("new")) == outcome(() => io.save(path, "new", durable: false))
}

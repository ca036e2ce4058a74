import file_details
import system { FakeDisk }

with Fs, Disk, FileInfo, FileControl = FakeDisk.new()

test "a second sound replaces the first by the quick route, and leaves nothing else behind" {
  save("echo.wav", "a long sound", 12)
  expect replace_plain_file("echo.wav", "short", 5)
  expect io.read("echo.wav") == "short".bytes and io.list_names(".") == ["echo.wav"]
}

test "a link stays, and the file that it leads to is replaced" {
  save("real.wav", "one", 3)
  file_details.make_symlink("real.wav", "echo.wav")
  save("echo.wav", "two", 3)
  expect io.read("real.wav") == "two".bytes
}

test "a full disk is reported, and keeps the last sound" {
  save("echo.wav", "one", 3)
  Fs.free_bytes = 0
  expect save("echo.wav", "a longer sound", 14) fails io.Error { reason: :full, .. }
  expect io.read("echo.wav") == "one".bytes and io.list_names(".") == ["echo.wav"]
}

test "a disk that can't reserve space still saves" {
  save("echo.wav", "one", 3)
  Disk.reserve.answer_next(:failed(:unsupported))
  save("echo.wav", "two", 3)
  expect io.read("echo.wav") == "two".bytes and io.list_names(".") == ["echo.wav"]
}

test "the file is filled out with zeros, whether it's new or not" {
  for _ in 0..2 {
    save("echo.wav", [1, 2], 5)
    expect io.read("echo.wav") == [1, 2, 0, 0, 0]
  }
}

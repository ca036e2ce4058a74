// What's saved and when, and what happens if it can't be.
import server/scenarios { read_file_bytes, run_command }
import ../commands
import ../game { Game }
import ../real
import ./tool { answer, opening, with_tool }

test "a click saves five seconds of stereo sound, and sketches it" with scenarios {
  with_tool(() => {
    run = run_command("--seed 7", input: "c\nq\n")
    expect run.exit_code == 0 and run.stderr == ""
    expect run.stdout.contains("metres  0       2")
    expect read_file_bytes("echo.wav")?.size == 44 + 4 * 220_499
  })
}

test "the file holds the sound of the latest click" with scenarios {
  var same_game = Game.new(7, 2)
  for command in [commands.Command.click, :right, :back] { _ = same_game.obey(command) }
  _ = same_game.obey(:click)
  expected = real.file(same_game.sound())
  with_tool(() => {
    expect run_command("--seed 7 --slow 2 --out mine.wav", input: "crbc\n").exit_code == 0
    expect read_file_bytes("mine.wav") == expected
    expect read_file_bytes("echo.wav") is none
  })
}

test "a replay saves the click's sound again, even if the file has been spoiled" with scenarios {
  with_tool(() => {
    game = scenarios.start_command("--seed 3")
    expect answer(game, "c\n").contains("You click")
    clicked = read_file_bytes("echo.wav")
    scenarios.write_file("echo.wav", "spoiled")
    game.type_text("rrfpq\n")
    expect game.wait_for_exit(1s) == 0 and read_file_bytes("echo.wav") == clicked
  })
}

test "only a click or a comparison that's allowed saves anything" with scenarios {
  with_tool(() => {
    _ = run_command("--seed 3", input: "p\nm\nv\n")
    expect read_file_bytes("echo.wav") is none

    game = scenarios.start_command("--seed 3")
    expect answer(game, "c\n").contains("You click")
    scenarios.write_file("echo.wav", "kept")
    game.type_text("v\nm light\np\nv\nq\n")
    expect game.wait_for_exit(1s) == 0 and scenarios.read_file("echo.wav") == "kept"

    _ = run_command("--seed 3", input: "cmv\n")
    expect read_file_bytes("echo.wav")?.size == 44 + 4 * 2 * 88_375
  })
}

test "a sound that can't be saved ends the game with the reason, the score and exit code 1"
    with scenarios {
  (path, reason, input, prompts) = each(
    ("missing/a.wav", "no such file or folder", "c\n", "facing east> \n"),
    ("no/such/x.wav", "no such file or folder", "r\nc\n", "facing east> \nfacing southeast> \n"),
    ("sounds/", "the path or the operation is invalid", "c\n", "facing east> \n"),
  )

  score = "You scored 0 of 500. For the same rooms again, use --seed 3.\n"
  with_tool(() => {
    run = run_command("--seed 3 --out {path}", input: input)
    expect run.stdout == opening.replace("echo.wav", path) + prompts + score
    expect run.exit_code == 1 and run.stderr == "exit-by-ear: \"{path}\": {reason}\n"
    expect read_file_bytes("echo.wav") is none and read_file_bytes(path.trim_suffix("/")) is none
  })
}

test "the score after a failed save has the rooms that were won, whichever command it was for"
    with scenarios {
  with_tool(() => {
    game = scenarios.start_command("--seed 3")
    expect answer(game, "llfffff\ncm\n").contains("You mark")
    scenarios.main_host().edit_disk(disk => { disk.free_bytes = 0 })
    game.type_text(each("c\n", "p\n", "v\n", "cq\n"))
    expect game.wait_for_exit(1s) == 1 and game.stderr().starts_with("exit-by-ear: \"echo.wav\": ")
    expect game.stdout()
      .ends_with("> \nYou scored 100 of 500. For the same rooms again, use --seed 3.\n")
  })
}

test "--out with a slash at its end names a folder, so no file is made or replaced" with scenarios {
  with_tool(() => {
    scenarios.write_file("notes", "keep me")
    run = run_command(each("--out notes/", "--out sounds/"), input: "c\n")
    expect read_file_bytes("notes")?.size == 7 and read_file_bytes("sounds")?.size is none
    expect run.exit_code == 1
  })
}

// The sound isn't synced, so a power cut is left out. See NOTES.md.
test "a kill or a failing disk leaves the last sound or the new one, and never a part"
    with scenarios {
  set_time_limit(300s)
  with_tool(() => {
    scenarios.write_file("echo.wav", "the last sound")
    scenarios.check_all_or_nothing(
      "--seed 7 --slow 1",
      input: "c\n",
      except: [:power_loss],
      second_run_lasts: false,
    )
  })
}

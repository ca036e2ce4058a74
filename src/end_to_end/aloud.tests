// Games with --play, whose player follows a script in simulated time.
import exec { Script }
import sim
import tasks
import unix
import server/scenarios { read_file_bytes, run_command, start_command }
import ./seed_3
import ./timeline { Entry, Length, tick }
import ./tool { answer, transcript, with_tool }

const five_seconds = Script { steps: [:stdout("noise"), :stderr("noise"), :sleep(5s)] }
const endless = Script { steps: [:sleep(1h)], ignores_signals: true }

test "each sound is played from the file, and the game prints and saves what it always does"
    with scenarios {
  input = "cmllcv\nf\np\nq\n"
  with_tool(() => {
    Exec.register("aplay", five_seconds)
    silent = run_command("--seed 3 --out silent.wav", input: input)
    expect Exec.calls == []

    run = run_command("--seed 3 --play aplay", input: input)
    expect run.exit_code == 0 and run.stderr == ""
    expect run.stdout == silent.stdout.replace("silent.wav", "echo.wav")
    expect read_file_bytes("echo.wav") == read_file_bytes("silent.wav")
    expect Exec.calls.size == 4 and Exec.calls.all(words => words == ["aplay", "echo.wav"])
  })
}

test "--volume changes the sound that's played, and not the player's arguments" with scenarios {
  with_tool(() => {
    Exec.register("aplay", five_seconds)
    _ = run_command("--seed 3 --out usual.wav", input: "c\n")
    _ = run_command("--seed 3 --volume 50 --out quiet.wav", input: "c\n")
    expect run_command("--seed 3 --volume 50 --play aplay", input: "c\n").exit_code == 0
    expect read_file_bytes("echo.wav") == read_file_bytes("quiet.wav")
    expect read_file_bytes("echo.wav") != read_file_bytes("usual.wav")
    expect Exec.calls == [["aplay", "echo.wav"]]
  })
}

test "a file whose name begins with a dash isn't passed as an option" with scenarios {
  with_tool(() => {
    Exec.register("aplay", five_seconds)
    _ = run_command("--play aplay '--out=-a b.wav'", input: "c\n")
    expect Exec.calls == [["aplay", "./-a b.wav"]]
  })
}

test "one line's sounds are each saved and printed after the one before has ended" with scenarios {
  with_tool(() => {
    Exec.register("aplay", five_seconds)
    game = start_command("--seed 3 --play aplay")
    expect answer(game, "cmrc\n").ends_with("You mark your last click, facing east.\n")
    first = read_file_bytes("echo.wav")
    expect answer(game, "", 4.8s).count("You click") == 1
    expect read_file_bytes("echo.wav") == first and Exec.calls.size == 1

    expect answer(game, "", 200ms).ends_with("facing southeast> ")
    expect read_file_bytes("echo.wav") != first and Exec.calls.size == 2
  })
}

test "only a sound from a line that's typed after its prompt stops one, and does so at once"
    with scenarios {
  with_tool(() => {
    Exec.register("aplay", endless)
    game = start_command("--seed 3 --play aplay")
    expect answer(game, "c\nf\nv\nm\noops\n").count("> ") == 6 and Exec.signals == []
    expect answer(game, each("c\n", "p\n", "v\n")).count("> ") == 7
    expect Exec.signals.has(:kill) and Exec.calls.size == 2 and game.stderr() == ""
  })
}

test "a line that's typed while the first of two clicks plays lets all three be heard"
    with scenarios {
  with_tool(() => {
    Exec.register("aplay", five_seconds)
    game = start_command("--seed 3 --play aplay", has_terminal: true)
    _ = answer(game, "crc\n", 1s)
    expect answer(game, "rc\n", 8.9s).count("You click") == 2 and Exec.calls.size == 2
    expect answer(game, "", 200ms).count("You click") == 3 and Exec.calls.size == 3
  })
}

test "every sound of the lines that are piped in is heard to its end" with scenarios {
  clicks = """
    facing east>
    You click, facing east.
    {seed_3.east}
    You click, facing southeast.
    {seed_3.southeast}
    facing southeast>
    You click, facing south.
    {seed_3.south}
    facing south>
    You scored 0 of 500. For the same rooms again, use --seed 3.

    """
  comparison = """
    facing east>
    You click, facing east.
    You mark your last click, facing east.
    facing east>
    facing north>
    You click, facing north.
    facing north>
    You step north.
    facing north>
    The mark (room 1, facing east), then your last click (facing north).
    facing north>
    Your last click again, facing north.
    facing north>
    You scored 0 of 500. For the same rooms again, use --seed 3.

    """
  (options, input, sounds, expected) = each(
    ("--seed 3", "crc\nrc\n", 3, clicks),
    ("--seed 3 --ears", "cm\nll\nc\nf\nv\np\nq\n", 4, comparison),
  )
  with_tool(() => {
    Exec.register("sleep", Script { steps: [:sleep(300ms)] })
    began = Clock.monotonic()
    run = run_command("{options} --play sleep --out 0.3", input: input)
    expect Clock.monotonic() - began >= 300ms * sounds and Exec.calls.size == sounds
    expect run.exit_code == 0 and run.stderr == ""
    expect run.stdout == transcript(expected, options).replace("echo.wav", "0.3")
  })
}

test "a line that's finished more than 50 ms after its prompt cuts in, however it was begun"
    with scenarios {
  begun = each("", "c")
  sim.set_max_delay(0ms)
  with_tool(() => {
    Exec.register("aplay", endless)
    game = start_command("--seed 3 --play aplay")
    expect answer(game, "c\n{begun}", 1ms).count("> ") == 2
    for _ in 0..50 { _ = answer(game, " ", 1ms) }
    expect answer(game, "c\n", 1ms).count("You click") == 2 and Exec.calls.size == 2
  })
}

test "a sound is cut short only by a line that's after its prompt, or with a report" (
  later: [Entry; 8],
  length: Length,
) with scenarios {
  sim.set_max_delay(0ms)  // The timeline leaves out the time that a save or a print takes.
  var entries: List<Entry> = [Entry { line: :click, pause: :together, is_begun_early: false }]
  entries.extend(later)
  expected = timeline.expected(entries, length)
  keys = timeline.keys_by_tick(entries)
  report = "exit-by-ear: the player \"aplay\" didn't finish within 8 seconds, so it was stopped\n"
  with_tool(() => {
    Exec.register("aplay", Script { steps: [:sleep(tick * length.ticks)] })
    game = start_command("--seed 3 --ears --play aplay")
    for now in 0..=expected.now {
      if now < keys.size { game.type_text(keys[now]) }
      if now == keys.size - 1 { game.close_input() }
      _ = tasks.sleep(tick / 2)
      expect Exec.calls.size == expected.starts.count(start => start <= now)
      expect game.stderr() == report.repeat(expected.reports.count(time => time <= now))
      expect game.exit_code() == (if now == expected.now { 0 } else { none })
      _ = tasks.sleep(tick / 2)
    }

    sound = read_file_bytes("echo.wav")
    expect game.stdout() == run_command("--seed 3 --ears", input: keys.join("")).stdout
    expect sound == read_file_bytes("echo.wav")
  })
}

test "however the game ends, it prints its score and then lets the last sound finish"
    with scenarios {
  input = each("c\n", "cq\n", "c\nq\n", "c light\n" + "light\n".repeat(4))
  with_tool(() => {
    Exec.register("aplay", five_seconds)
    game = start_command("--seed 3 --play aplay", piped_input: input.bytes)
    expect game.wait_for_exit(4.9s) is none and game.stdout().count("You scored") == 1
    expect game.wait_for_exit(200ms) == 0 and game.stderr() == ""
  })
}

test "no wait lasts over 8 seconds, and one that runs out is reported at once" with scenarios {
  message = "exit-by-ear: the player \"./p\" didn't finish within 8 seconds, so it was stopped\n"
  with_tool(() => {
    Exec.register("./p", endless)
    game = start_command("--seed 3 --play ./p")
    expect answer(game, "ccq\n", 7.9s).count("You click") == 1 and game.stderr() == ""
    expect answer(game, "", 200ms).count("You click") == 2 and game.stderr() == message
    expect game.wait_for_exit(7.8s) is none
    expect game.wait_for_exit(200ms) == 0 and game.stderr() == message + message
  })
}

test "a player that fails is named by the next sound or the exit, and the game goes on"
    with scenarios {
  message = "exit-by-ear: the player \"aplay\" failed with exit code 3\n"
  with_tool(() => {
    Exec.register("aplay", Script { code: 3, steps: [:sleep(10ms)] })
    game = start_command("--seed 3 --play aplay")
    _ = answer(game, "c\n")
    expect answer(game, "c\n").count("You click") == 2 and game.stderr() == message
    game.close_input()
    expect game.wait_for_exit(1s) == 0 and game.stderr() == message + message
  })
}

test "a player that fails is named for each piped line" with scenarios {
  expected = """
    facing east>
    You click, facing east.
    facing east>
    You click, facing southeast.
    facing southeast>
    You scored 0 of 500. For the same rooms again, use --seed 3.

    """
  with_tool(() => {
    Exec.register("false", Script { code: 1 })
    run = run_command("--seed 3 --ears --play false", input: "c\nrc\n")
    expect run.exit_code == 0 and run.stdout == transcript(expected, "--ears")
    expect run.stderr == "exit-by-ear: the player \"false\" failed with exit code 1\n".repeat(2)
  })
}

test "a player that can't start is named, and the game goes on" with scenarios {
  (program, why) =
    each(("no-such-player", "no such file or folder"), ("aplay", "it isn't a program"))
  with_tool(() => {
    Exec.register("aplay", Script { runnable: false })
    Exec.only_scripts = true
    run = run_command("--seed 3 --ears --play {program}", input: "c\nf\nq\n")
    expect run.exit_code == 0
    expect run.stdout == run_command("--seed 3 --ears", input: "c\nf\nq\n").stdout
    expect run.stderr == "exit-by-ear: the player \"{program}\" couldn't start: {why}\n"
  })
}

test "a signal stops the game and the player at once, whatever the game is waiting for"
    with scenarios {
  (line, signal) = (each("c\n", "cc\n", "c\nc\n", "cq\n"), each(unix.SignalKind.int, :term, :hup))
  with_tool(() => {
    Exec.register("aplay", endless)
    game = start_command("--seed 3 --play aplay")
    printed = answer(game, line)
    sound = read_file_bytes("echo.wav")
    game.signal(signal)
    expect game.wait_for_exit(100ms) == Int(signal.exit_code())
    expect game.stdout() == printed and game.stderr() == ""
    expect Exec.signals.has(:kill) and Exec.calls.size == 1 and read_file_bytes("echo.wav") == sound
  })
}

test "a sound that can't be saved ends the game, with its score and after the last sound"
    with scenarios {
  with_tool(() => {
    Exec.register("aplay", five_seconds)
    game = start_command("--seed 3 --play aplay")
    _ = answer(game, "c\n")
    scenarios.main_host().edit_disk(disk => { disk.free_bytes = 0 })
    expect answer(game, "c\n")
      .ends_with("> \nYou scored 0 of 500. For the same rooms again, use --seed 3.\n")
    expect game.stderr().starts_with("exit-by-ear: \"echo.wav\": ") and Exec.calls.size == 1
    expect game.wait_for_exit(4.7s) is none and game.wait_for_exit(200ms) == 1
  })
}

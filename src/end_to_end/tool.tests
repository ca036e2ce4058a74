// Helpers for the tests in this folder, which run the real main on a simulated machine.
import tasks
import server/scenarios { HostProcess, run_command }
import ../main

pub fn with_tool(scene: fn()) { scenarios.run(main.main, autostart: false, scene) }

// Types the text into a running game, and returns all that it has printed after a time.
pub fn answer(game: HostProcess, text: Str, time: Duration = 100ms) -> Text {
  game.type_text(text)
  _ = tasks.sleep(time)
  game.stdout()
}

pub const command_list = """
    c  click    click your tongue, and hear what comes back
    l  left     turn left by 45 degrees
    r  right    turn right by 45 degrees
    f  forward  step forward
    b  back     step back
    p  replay   hear your last click again
    m  mark     keep your last click, to compare with others
    v  versus   hear the marked click, and then the last one
       light    give up on this room, and see it
    ?  help     show this list
    q  quit     end the game
  Type one or several, as in rrc, and press Enter.
  """

pub const opening = """
  FIND THE EXIT BY EAR

  Walls answer your clicks, and the doorway doesn't. Face north, east, south or
  west, and the wall ahead makes a tall spike in both ears. Try that from other
  places along the wall, and look for where the spike goes missing. A quiet
  direction is only a hint, since a far or slanting wall is quiet too.
  Each click is sketched here, and saved in echo.wav for your headphones.

  {command_list}

  Room 1 of 5 is a small cellar with a wide doorway. It's pitch dark.

  """

// `expected` is all that follows the opening, without the space after each prompt.
pub fn transcript(expected: Str, options: Str) -> Text {
  start = if options.contains("--ears") {
    opening.replace("is sketched here, and saved", "is saved")
  } else {
    copy opening
  }

  start + expected.replace(">\n", "> \n")
}

// Pipes the input into a game, which has to print just this `transcript` and exit with 0.
pub fn expect_game(input: Str, expected: Str, options: Str = "--seed 3") {
  with_tool(() => {
    run = run_command(options, input: input)
    expect run.exit_code == 0 and run.stdout == transcript(expected, options)
  })
}

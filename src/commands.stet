// Reads a line of the listener's commands.

pub table Command | letter: Str | has_sound: Bool | meaning: Str {
  click           | "c"         | true            | "click your tongue, and hear what comes back"
  left            | "l"         | false           | "turn left by 45 degrees"
  right           | "r"         | false           | "turn right by 45 degrees"
  forward         | "f"         | false           | "step forward"
  back            | "b"         | false           | "step back"
  replay          | "p"         | true            | "hear your last click again"
  mark            | "m"         | false           | "keep your last click, to compare with others"
  versus          | "v"         | true            | "hear the marked click, and then the last one"
  light           | ""          | false           | "give up on this room, and see it"
  help            | "?"         | false           | "show this list"
  quit            | "q"         | false           | "end the game"
}

pub data UnknownWord { word: Text }

// Each word is a command's name, or a run of letters such as "rrc". One bad word refuses the whole
// line, so that a slip of the finger doesn't walk the listener into a wall.
pub fn parse(line: Str) -> List<Command> {
  var commands = List<Command>()
  for word in line.lower_ascii().words() {
    if Command.from_name(word) is some(command) {
      commands.push(command)
      continue
    }

    for character in word.chars {
      command = Command.all.first_where(each => each.letter == "{character}")
      commands.push(command else fail UnknownWord { word })
    }
  }

  commands
}

pub fn help() -> Text {
  var text = ""
  for command in Command.all {
    text.add("  {command.letter.pad_end(2)} {command.name.pad_end(8)} {command.meaning}\n")
  }

  text + "Type one or several, as in rrc, and press Enter.\n"
}

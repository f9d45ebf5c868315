// Reads a client's line as a command.

pub type Command = help | quit

pub type ParseError = unknown_command | bad_argument(Text)

pub const help = """
  help
  quit
  """

pub fn parse(line: Str) -> Command fails ParseError {
  words = line.words().list()
  verb = words.first() else fail ParseError.unknown_command
  arguments = words[1..]
  match verb {
    "help" => without_arguments(:help, arguments)
    "quit" => without_arguments(:quit, arguments)
    else => fail ParseError.unknown_command
  }
}

fn without_arguments(take command: Command, arguments: [Str]) -> Command fails ParseError {
  if not arguments.is_empty() {
    fail ParseError.bad_argument("this command takes no arguments")
  }

  command
}

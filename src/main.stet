// swapline --listen HOST:PORT [--data DIR] [REST RULES]
//
// A TCP console where midwives swap on-call hours. TOKENS lists who may sign in.
import cli
import net
import system
import tasks
import server/config
import server/listener
import server/saved_state
import ./lapses
import ./rest { Rules }
import ./startup
import ./state { database }
import ./talk
import ./team { Name, Practice }

// Only the three saves edit the stored data, and each claims to keep src/promises.stet. The rest of
// these are reads, and the library's own upkeep.
claim never uses saved_state.Store except [
  talk.save,
  lapses.save,
  startup.save,
  saved_state.Database.state,
  saved_state.Database.watch,
  saved_state.Database.attend,
]

data Options is cli.Cli {
  listen: net.Address,  // where midwives connect
  data: cli.File?,      // the folder that holds the roster (data by default)
  rules: Rules,
}

// The exit code is 2 for a bad setting, 3 if the data is in use, 4 if it's damaged, and 1 for any
// other failure.
fn main() {
  system.private_file_modes()  // so that this machine's other users can't read what it saves
  options = cli.read<Options>("swapline")
  tokens = config.tokens_from_env("TOKENS")
  practice = Practice { midwives: midwives_among(tokens), rules: options.rules }
  data: Path = options.data?.path() else "data"
  with saved_state.Store = database.open_in(data, saved_state.Options {}) {
    database.upkeep().run(() => serve(options.listen, tokens, practice))
  }
}

fn midwives_among(tokens: config.Tokens) -> List<Name> {
  var midwives = List<Name>()
  for text in tokens.names() {
    name = Name.of(text) else fail config.invalid("TOKENS", "a name is 1 to 32 of a-z, 0-9 and -")
    if name != team.planner { midwives.push(name) }
  }

  midwives
}

fn serve(address: net.Address, tokens: config.Tokens, practice: Practice) {
  startup.apply_settings(practice)
  has_listened = listener.serve(
    address.host,
    address.port,
    talk.options,
    port => Console.line("listening on {address.line_with_port(port)}"),
    connection => talk.handle_connection(edit connection, tokens, practice),
    talk.send_goodbye,
    background: lapses.run,
  )
  if not has_listened { tasks.quit(1) }
}

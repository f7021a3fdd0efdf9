// Handles one connection. A write gets its reply only once it's on disk, and a read sees only
// what's on disk.
import error
import net
import tasks
import server/auth_throttle
import server/config
import server/listener
import server/rules
import ./calendar
import ./commands
import ./dialogue
import ./drafts { Draft }
import ./outcomes { Outcome }
import ./problems { Problem }
import ./promises
import ./protocol { Command, Context, Seen }
import ./queries
import ./refusal { Refusal }
import ./state { database }
import ./team { Name, Practice }

const max_line_size = 1_024

pub const options: listener.Options = listener.Options { shutdown_timeout: 4s }

pub fn handle_connection(
  edit connection: listener.Connection,
  tokens: config.Tokens,
  practice: Practice,
) {
  // Whatever is saved is done in the name of the person who signed in on this connection.
  claim before save(_, _, context, _) {
    any sign_in(_, _) returned name { name == some(context.user) }
  }

  user = sign_in(edit connection, tokens) else return
  connection.send("OK Hello, {user}. Type help for the commands.\n")
  connection.idle_timeout = forever  // A console is left open. TCP keepalive drops a dead one.
  var draft: Draft? = none, seen = Seen {}
  loop {
    for (number, notice) in database.state().notices.after(user, seen.last_notice) {
      connection.send(notice)
      seen.last_notice = number
    }

    line = read_line_or_notice(edit connection, user, seen.last_notice) else continue
    if line.is_blank() { continue }

    now = calendar.minute_of(Clock.now())
    context = Context { user, now, practice }
    reply = respond(edit draft, edit seen, context, line) catch e {
      match e {
        Refusal(refused) => refused.reply()
        Problem(problem) => problem.refusal().reply()
        error.Error(failure) if failure.status == 409 =>
          Refusal(:full, failure.public_message()).reply()
        error.Error(failure) => {
          Log.line("can't save a change: {failure}")
          if failure.had_no_effect() {
            "ERR unsaved: Nothing was saved. Try again later."
          } else {
            "ERR unsure: That may not have been saved. Check before you try again."
          }
        }
      }
    } else return connection.send("OK Goodbye.\n")

    connection.send("{reply}\n")
  }
}

// Returns none if a new notice may have come first.
fn read_line_or_notice(edit connection: listener.Connection, user: Name, last_shown: Int) -> Text? {
  news = database.watch(state => not state.notices.after(user, last_shown).is_empty()) catch _ {
    fail listener.EndReason.aborted
  }

  connection.mark_idle()  // A shutdown doesn't wait for a connection that is between requests.
  (try connection.read_line_or(max_line_size, news.key, () => news.is_due())).utf8_lossy()
}

// Anything but a right token ends the connection, as the client may be speaking another protocol.
fn sign_in(edit connection: listener.Connection, tokens: config.Tokens) -> Name? {
  claim if succeeds and result is some(user) {
    any auth_throttle.verify_token_text(_, _, _) returned verdict {
      verdict is :valid(owner) and owner == user
    }
  }

  connection.send("OK Midwife Call Swap Line. Sign in with: login TOKEN\n")
  connection.mark_idle()
  line = connection.read_line(max_line_size).utf8_lossy()
  ["login", token] = line.words().list() else {
    connection.send("ERR login: Sign in first.\n")
    return none
  }

  match auth_throttle.verify_token_text(connection.socket, token, tokens) {
    :valid(name) => return Name.of(name) else panic("main checks the names")
    :invalid => connection.send("ERR login: That token is wrong.\n")
    :try_later => connection.send("ERR login: There were too many tries. Wait a minute.\n")
  }

  none
}

// Returns none if the user has quit.
fn respond(edit draft: Draft?, edit seen: Seen, context: Context, line: Str) -> Text? {
  match protocol.parse(line, context) {
    :quit => none
    :query(query) => queries.run(edit seen, database.state(), context, query)
    :step(step) => drafts.run(edit draft, database.state().roster, context, step)
    :dialogue(opening) => dialogue.run(edit draft, database.state().roster, context, opening)
    :command(command) => {
      outcome = save(edit draft, seen, context, command)
      outcome.reply(edit draft, database.state().roster, context)
    }
  }
}

// Returns once the command's edits are on disk.
fn save(edit draft: Draft?, seen: Seen, context: Context, command: Command) -> Outcome {
  proved require command.is_permitted(context)

  (outcome, new_draft) = database.change(rules.no_caller(), (state, _) => {
    claim if succeeds and command.is_permitted(context) {
      promises.are_kept(old state, state, context, draft, seen, command)
        and promises.warns_of_overwork(state.roster, context, command, result.0.news)
    }

    var changed = copy draft  // This may run twice, or fail to be saved.
    (commands.run(edit state, edit changed, seen, context, command), changed)
  })

  draft = new_draft
  outcome
}

pub fn send_goodbye(socket: net.Conn, reason: listener.EndReason) {
  message = match reason {
    :full => "The line is busy."
    :draining => "The line is shutting down."
    :idle => "You were silent for too long."
    :too_long => "That line is too long."
    :stopped(_) | :closed | :aborted => return
  }

  _ = Net.write(socket, "ERR closed: {message}\n")
}

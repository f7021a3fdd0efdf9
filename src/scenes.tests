// Helpers for the tests that run the real server, inside `with_server` of src/main.tests.
import server/scenarios { close, move_clock, start, write_bytes }
import ./calendar
import ./replies { lines_not_starting, lines_starting }

pub const everyone: List<Text> = ["anna", "bea", "cor", "dewi", "planner"]

pub fn token_of(name: Str) -> Text { "the-secret-token-of-{name}" }

// ## The server and its clock

// Returns the settings for a start with these flags, and without these midwives in TOKENS.
pub fn settings_for(flags: [Text] = [], without: [Text] = []) -> List<Text> {
  tokens = everyone_but(without).map(name => "{name}:{token_of(name)}")
  var settings: List<Text> = ["TOKENS={tokens.join(",")}", "--listen", "127.0.0.1:8090"]
  settings.extend(flags)
  settings
}

fn everyone_but(names: [Text]) -> List<Text> { everyone.filter(name => not names.has(name)) }

// Starts the line again on the same data, and signs in everyone who is in TOKENS.
pub fn restart(flags: [Text] = [], without: [Text] = []) {
  start(settings_for(flags, without))
  sign_in_all(everyone_but(without))
}

pub fn set_clock(time: Str) {
  move_clock(Moment.from_seconds(60 * calendar.parse_time(time)) - Clock.now())
}

// ## Connections

// Sends a line on the named connection, which stays open, and returns what arrives.
pub fn send(connection: Str, line: Str) -> Text {
  write_bytes(connection, "{line}\n", 10s).bytes().utf8_lossy().trim_end()
}

pub fn receive(connection: Str) -> Text {
  write_bytes(connection, "", 200ms).bytes().utf8_lossy().trim_end()
}

// Returns the reply, without any notices.
pub fn ask(connection: Str, line: Str) -> Text {
  lines_not_starting(send(connection, line), ["*"]).join("\n")
}

// Returns the reply's last line, which begins with OK or ERR.
pub fn status_of(connection: Str, line: Str) -> Text {
  lines_starting(send(connection, line), ["OK", "ERR"]).last() else ""
}

pub fn run(connection: Str, lines: [Str]) {
  for line in lines { expect status_of(connection, line).starts_with("OK") }
}

// Signs in on the named connection, and returns the greeting and any notices.
pub fn sign_in_on(connection: Str, name: Str) -> Text { send(connection, "login {token_of(name)}") }

// Opens a connection that's named after its user.
pub fn sign_in(name: Str) -> Text {
  _ = receive(name)  // After a restart, this finds the old connection closed.
  sign_in_on(name, name)
}

pub fn sign_in_all(names: [Text]) {
  for name in names { _ = sign_in(name) }
}

// Returns the notices about uncovered duty that a reader gets at a sign-in, without their times.
pub fn warnings_for(reader: Str) -> List<Text> {
  notices = sign_in_on("phone", reader) + receive("phone")
  close("phone")
  notices.lines()
    .filter(text => text.contains("Type: gaps"))
    .map(text => copy text["* Mon 2027-03-01T10:00 ".size..])
}

// ## A practice with two shifts

// Signs everyone in. Anna is first call from noon, and Bea from 14:00 to 16:00.
pub fn open_practice() {
  sign_in_all(everyone)
  run("planner", ["plan anna first 12:00 14:00", "plan bea first 14:00 16:00"])
}

// Returns who is first call in each shift from 12:00 to 16:00, as a new connection sees it.
pub fn first_call() -> Text {
  _ = sign_in_on("reader", "dewi")
  lines_starting(send("reader", "roster 12:00 16:00"), ["first"])
    .map(text => text.words().last() else "")
    .join(" ")
}

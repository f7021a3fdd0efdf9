// These tests run the real main on a simulated network, disk and clock. Each begins on Monday
// 2027-03-01 at 10:00, Dutch time.
import server/scenarios { checkpoint, power_loss, send_sigterm, start, write_bytes }

with scenarios

const everyone: List<Text> = ["anna", "bea", "cor", "dewi", "planner"]

fn token_of(name: Str) -> Text { "the-secret-token-of-{name}" }

fn with_server(flags: [Str] = [], scene: fn()) {
  tokens = everyone.map(name => "{name}:{token_of(name)}").join(",")
  setting = "TOKENS={tokens}"
  var settings: List<Str> = ["--listen", "127.0.0.1:8090", setting]
  settings.extend(flags)
  scenarios.run(main, settings: settings, scene)
}

// Sends a line on the named connection, which stays open, and returns what arrives.
fn send(connection: Str, line: Str) -> Text {
  write_bytes(connection, "{line}\n", 10s).bytes().utf8_lossy().trim_end()
}

fn receive(connection: Str) -> Text {
  write_bytes(connection, "", 200ms).bytes().utf8_lossy().trim_end()
}

// Opens a connection that's named after its user.
fn sign_in(name: Str) -> Text {
  _ = receive(name)  // After a restart, this finds the old connection closed.
  send(name, "login {token_of(name)}")
}

test "only a right token gets past the first line" {
  with_server(() => {
    expect sign_in("anna").contains("OK Hello, anna.")
    for line in ["login wrong", "login", "report 2027-02-01 2027-02-02"] {
      reply = write_bytes(line, "{line}\nlogin {token_of("anna")}\n", 1s)
      expect reply.bytes().contains("ERR login") and not reply.bytes().contains("Hello")
      expect reply.is_closed()
    }
  })
}

test "a typo leaves the console open, and quit or a line that's too long closes it" {
  with_server(() => {
    for name in ["anna", "bea"] { _ = sign_in(name) }
    expect send("anna", "reprot").starts_with("ERR usage")
    reply = write_bytes("anna", "\r\nquit\r\n", 1s)
    expect reply.bytes() == "OK Goodbye.\n" and reply.is_closed()
    expect send("bea", "x".repeat(2_000)) == "ERR closed: That line is too long."
  })
}

test "reported work survives a power failure" {
  with_server(() => {
    _ = sign_in("anna")
    _ = send("anna", "report 2027-03-01T01:00 2027-03-01T02:30")
    power_loss()
    start([])
    _ = sign_in("anna")
    expect send("anna", "report 2027-03-01T02:00 2027-03-01T05:00").contains("recovering until")
  })
}

test "a shutdown doesn't wait for an idle client" {
  with_server(() => {
    _ = sign_in("anna")
    since = checkpoint()
    send_sigterm()
    expect since.exit_codes() == [0]
    elapsed_ms = checkpoint().at - since.at
    expect elapsed_ms < 1000
  })
}

test "the practice sets its own rest rules" {
  with_server(["--max-stretch", "12"], () => {
    _ = sign_in("planner")
    expect send("planner", "rules").starts_with("A stretch of duty lasts at most 12h")
    expect send("planner", "plan anna first 11:00 23:01").starts_with("ERR rest")
    expect send("planner", "plan anna first 11:00 23:00").starts_with("OK")
  })
}

// Starts the built server and plays its clients, for the scripts in this folder. The program's path
// is in PROGRAM, and PORT is the first of a few free ports.
import exec
import net
import settings
import tasks
import server/listener

// The socket is kept so that it stays open. A client that was lent doesn't have it.
pub type Client { socket: net.Conn?, pub lines: listener.Connection }

pub data Totals { volume: Int, high: Int, low: Int, last: Int }

// Adds up each symbol's trades, summaries and snapshots, whose prices have to be whole numbers.
pub fn totals(lines: Str) -> Map<Text, Totals> {
  var by_symbol = Map<Text, Totals>()
  for line in lines.lines() {
    words = line.words().list()
    numbers = words[2..].map(word => (word.cut('=').1 else word).to_int() else panic("no number"))
    part = match numbers {
      [price, volume] => Totals { volume, high: price, low: price, last: price }
      [volume, last, high, low] => Totals { volume, high, low, last }
      else => continue
    }

    edit sum = by_symbol.get_or_insert(words[1], Totals { ..part, volume: 0 })
    sum.volume += part.volume
    sum.high = max(sum.high, part.high)
    sum.low = min(sum.low, part.low)
    sum.last = part.last
  }

  by_symbol
}

pub fn repeat_lines(count: Size, line: fn(Int) -> Text) -> Text {
  var lines = ""
  for i in 0..count { lines.add("{line(i)}\n") }
  lines
}

pub fn ensure(holds: Bool, problem: Literal) {
  if not holds { panic("wrong: {problem}") }
}

pub fn publishers_port() -> net.Port { settings.port("PORT") else panic("PORT isn't set") }

pub fn readers_port() -> net.Port { publishers_port() + 1 }

pub fn with_server<R, E>(memory: Setting, scenario: fn() -> R fails E) -> R {
  server = start_server(memory)
  outcome = scenario()
  stop(server)
  outcome
}

pub fn server_command(options: [Text]) -> exec.Command {
  program = Env.get("PROGRAM") else panic("PROGRAM isn't set")
  exec.any_program(program, options)
}

pub fn options_for(publishers: net.Port, readers: net.Port) -> List<Text> {
  ["--publishers", "127.0.0.1:{publishers}", "--readers", "127.0.0.1:{readers}"]
}

pub fn start_server(memory: Setting) -> exec.Child {
  command = server_command(options_for(publishers_port(), readers_port()))
  limit = exec.EnvVar { name: "STET_MEMORY", value: memory }
  start = exec.Start { output: :pipe, error: :inherit, settings: [limit] }
  :started(server) = exec.start(command, start) else panic("the server didn't start")
  output = Exec.stream(server, :output) else panic("the server has no output")
  var printed = List<u8>()
  while printed.count(byte => byte == '\n') < 2 {
    printed.extend(output.next() else panic("the server didn't listen"))
  }

  server
}

pub fn stop(server: exec.Child) {
  ensure(exec.stop(server, :term, 10s) is :exited(0), "the server didn't stop cleanly")
}

pub fn connect(port: net.Port) -> Client {
  socket = net.connect("127.0.0.1", port)
  Client { lines: listener.wrap_outgoing(socket.id(), 60s), socket }
}

pub fn publish(ticks: Str, expected_reply: Str) {
  var publisher = connect(publishers_port())
  publisher.send("{ticks}sync\n")
  publisher.expect_lines(expected_reply, "the reply to the publisher")
}

// Sends each burst on a connection of its own, once the server has answered on all of them. Until
// then, it would serve them one after another.
pub fn publish_at_once(bursts: [Text], expected_reply: Str) {
  var publishers = List<Client>()
  for _ in bursts {
    var publisher = connect(publishers_port())
    publisher.send("sync\n")
    publisher.expect_lines("accepted 0\n", "a publisher couldn't connect")
    publishers.push(publisher)
  }

  tasks.each(edit publishers, (i, publisher) => {
    publisher.send(bursts[i])
    publisher.send("sync\n")
  })

  for edit publisher in publishers {
    publisher.expect_lines(expected_reply, "the reply to a publisher")
  }
}

pub fn join(credit: Int) -> Client { join_with("credit {credit}\n") }

// Joins with no symbols. A first line of `credit` would ask for all of them, so this starts with an
// `unsubscribe`, which makes it a subscriber and does nothing else.
pub fn join_as_subscriber(credit: Int) -> Client { join_with("unsubscribe A\ncredit {credit}\n") }

pub fn join_with(lines: Str) -> Client {
  var reader = connect(readers_port())
  reader.send(lines)
  reader.expect_lines("ready\n", "a reader couldn't join")
  reader
}

pub fn Client.send(edit self, text: Str) {
  @lines.send(text)
  @lines.flush()
}

pub fn Client.next_line(edit self) -> Text { "{@lines.read_line(512).utf8_lossy()}\n" }

// Expects exactly this text next. It's compared in parts, so a long one doesn't slow the reader.
pub fn Client.expect_lines(edit self, expected: Str, problem: Literal) {
  for part in expected.bytes.chunks(16 << 10) {
    received = @lines.read_exact(part.size) catch _ { [] }
    ensure(received == part, problem)
  }
}

// Reads the replies as it sends, since together they may be more than the sockets hold.
pub fn Client.send_and_expect(edit self, requests: Str, replies: Str, problem: Literal) {
  socket = @lines.socket
  _ = tasks.all(() => @expect_lines(replies, problem), () => Net.write(socket, requests))
}

// For a task that can't edit the client. Nothing may be buffered in it.
pub fn Client.lend(self) -> Client {
  Client { lines: listener.wrap_outgoing(@lines.socket, 60s), socket: none }
}

// Reads until the server closes the connection.
pub fn Client.read_all(edit self) -> Text {
  var received = List<u8>()
  loop {
    received.extend(@lines.read_some(1 << 16) catch :closed { break })
  }

  received.utf8_lossy()
}

// Reads up to the halt of END, which each scenario publishes last.
pub fn Client.read_to_end(edit self) -> Text {
  var received = ""
  while not received.ends_with("halt END\n") { received.add(@next_line()) }
  received
}

// Tries the built server with what only real sockets do: being half closed, and holding a port.
import exec
import net
import ./clients {
  connect, ensure, join_with, options_for, publish, publishers_port, readers_port, server_command,
  with_server,
}

fn main() {
  with_server("1G", a_client_that_closes_its_sending_side_is_just_closed)
  with_server("1G", a_second_server_that_cannot_start_leaves_the_first_alone)
}

fn a_client_that_closes_its_sending_side_is_just_closed() {
  var reader = join_with("subscribe A\ncredit 5\n")
  reader.expect_lines("snapshot A volume=0\n", "the first snapshot")
  Net.shutdown(reader.lines.socket)
  ensure(reader.read_all() == "", "a reader that had left was sent a line")

  var publisher = connect(publishers_port())
  publisher.send("trade A 10 5\ntrade A 11 5")
  Net.shutdown(publisher.lines.socket)
  ensure(publisher.read_all() == "", "a publisher that had left was sent a line")

  var late = join_with("subscribe A\ncredit 5\n")
  late.expect_lines("snapshot A volume=5 last=10 high=10 low=10\n", "a half-sent trade counted")
  Net.shutdown(late.lines.socket)
  ensure(late.read_all() == "", "more than a snapshot was sent")
}

fn a_second_server_that_cannot_start_leaves_the_first_alone() {
  free = readers_port() + 1
  alone = server_command(["--publishers", "127.0.0.1:{free}"])
  ensure(exec.run(alone, timeout: 10s).code() == 2, "the exit code for a missing option")
  for taken in [publishers_port(), readers_port()] {
    ensure(exit_code_on(taken, free) == 1, "the exit code when the publishers' port is taken")
    ensure(exit_code_on(free, taken) == 1, "the exit code when the readers' port is taken")
  }

  publish("", "accepted 0\n")
}

fn exit_code_on(publishers: net.Port, readers: net.Port) -> Int {
  exec.run(server_command(options_for(publishers, readers)), timeout: 10s).code()
}

// Starts the built broker for a script, and talks to it on real sockets.
import exec
import net
import settings
import tasks
import unix
import server/listener

pub type Client { socket: net.Conn, connection: listener.Connection }

pub fn Client.new(port: net.Port) -> Client {
  socket = net.connect("127.0.0.1", port)
  connection = listener.wrap_outgoing(socket.id(), 60s)
  Client { socket, connection }
}

pub fn connect_many(port: net.Port, count: Int) -> List<Client> {
  var clients = List<Client>()
  for _ in 0..count { clients.push(Client(port)) }
  clients
}

pub fn Client.send(edit self, line: Str) { @connection.send("{line}\n") }

// `send` holds a line back while there's input that hasn't been read.
pub fn Client.flush(edit self) { @connection.flush() }

// Has each client send the line over and over, and read nothing, until its writes have been blocked
// for a second or it's disconnected.
pub fn flood(clients: [Client], line: Str) {
  text = "{line}\n".repeat(1 + (64 << 10) / line.size)
  var offsets = List.filled(clients.size, 0), last_sent = Clock.monotonic()
  while Clock.monotonic() - last_sent < 1s and tasks.sleep(1ms) is :woke {
    for i, client in clients {
      if Net.write_some(client.socket, text.bytes[offsets[i]..]) is :sent(count) and count > 0 {
        offsets[i] = (offsets[i] + count) % text.size
        last_sent = Clock.monotonic()
      }
    }
  }
}

pub fn Client.stop_sending(edit self) {
  @connection.flush()
  Net.shutdown(@socket)
}

pub fn Client.close(self) { Net.close(@socket) }

pub fn Client.check_closed(edit self) {
  line = @connection.read_line(1 << 20) catch :closed { return }
  panic("expected the end, and got {line.utf8_lossy().first_bytes(200)}")
}

// Returns none if the connection was reset. A clean close is a failure.
pub fn Client.next_unless_reset(edit self) -> Text? {
  line = @connection.read_line(1 << 20) catch :aborted { return none }
  line.utf8_lossy()
}

pub fn Client.check_next(edit self, start: Str) -> Text {
  line = @connection.read_line(1 << 20).utf8_lossy()
  if not line.starts_with(start) {
    panic("expected {start.first_bytes(200)}, and got {line.first_bytes(200)}")
  }

  line
}

pub fn Client.ask(edit self, line: Str, reply_start: Str) {
  @send(line)
  _ = @check_next(reply_start)
}

// What a broker used. `peak` is its most memory in bytes, if the system says.
pub data Usage { cpu_ms: Int, peak: Int? }

pub fn with_broker<E>(
  variables: List<exec.EnvVar>,
  check: fn(net.Port) fails E,
) -> ignorable Usage {
  program = Env.get("PROGRAM") else panic("PROGRAM isn't set")
  port = settings.port("PORT") else panic("PORT isn't set")
  command = exec.any_program(program, ["--listen", "127.0.0.1:{port}"])
  start = exec.Start { output: :pipe, error: :inherit, settings: variables }
  :started(server) = exec.start(command, start) else panic("the server didn't start")
  if Exec.stream(server, :output)?.next() is none { panic("the server didn't start") }

  check(port)

  _ = Exec.signal(server, :term, false)
  _ = tasks.within(10s, () => Exec.wait_without_reaping(server))
  usage = Exec.resource_usage(server)

  // On Windows, :term is a kill.
  stopped = exec.stop(server, :term, 0s)
  if stopped is not :exited(0) and Process.system() is not :windows {
    panic("the server didn't stop cleanly")
  }

  :ok(user_micros, _, peak) = usage else panic("the server didn't stop in time")
  Usage { cpu_ms: user_micros / 1000, peak }
}

pub fn with_memory<E>(limit: Setting, check: fn(net.Port) fails E) -> ignorable Usage {
  with_broker([exec.EnvVar { name: "STET_MEMORY", value: limit }], check)
}

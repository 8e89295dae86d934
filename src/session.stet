// Serves one connection.
import net
import tasks
import server/listener
import ./broker { Hub }
import ./command
import ./refusal { Refusal }

const max_line_size = 64 << 10

pub const options: listener.Options = listener.Options {
  files_per_connection: 0,
  memory_per_connection: 256 << 10,
  shutdown_timeout: 4s,
  limits: tasks.Limits { cpu: :per_slice(10s), memory: 32 << 20 },
}

pub fn serve(edit connection: listener.Connection) {
  loop {
    connection.mark_idle()
    line = connection.read_line(max_line_size)
    if line.trim().is_empty() { continue }
    reply = run(line) catch refusal {
      // A client that sends something other than a command may be speaking another protocol.
      if refusal.code is :bad_command { return connection.send(refusal.line()) }
      refusal.line()
    }

    connection.send(reply)
  }
}

fn run(line: [u8]) -> Text fails Refusal {
  match command.parse(line) {
    :publish(_) => "ok published event={Hub.publish()}\n"
  }
}

// Tells the client why the listener is ending its connection.
pub fn send_goodbye(socket: net.Conn, reason: listener.EndReason) {
  refusal = match reason {
    :full => Refusal { code: :full, detail: "the broker has no room for this connection" }
    :idle => Refusal { code: :idle, detail: "nothing was sent for too long" }
    :too_long => Refusal { code: :too_long, detail: "a line can have {max_line_size} bytes" }
    :draining => Refusal { code: :shutting_down, detail: "the broker is stopping" }
    :stopped(_) | :closed | :aborted => return
  }

  _ = Net.write(socket, refusal.line())
}

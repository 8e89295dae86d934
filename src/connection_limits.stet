// The limits that the listener puts on each connection.
import tasks
import server/listener

pub const max_line_size = 64 << 10

pub const options: listener.Options = listener.Options {
  files_per_connection: 0,
  memory_per_connection: 256 << 10,  // This leaves room for two connections in each MB.
  read_timeout: 60s,
  // The system may still hold a slow client's last lines, at either end, when its session is over.
  // Once the socket is closed, anything that it sends would reset the connection and lose them.
  close_wait: 5m,
  shutdown_timeout: 4s,
  limits: tasks.Limits { cpu: :per_slice(10s), memory: 32 << 20 },
}

// Empties the radars' socket. Nothing is ever sent in reply, since a sender's address can be
// forged.
import net

const max_datagram_size = 65_536

// No more bytes than this are read at once, so that a flood can't freeze the picture. It's twice
// what the socket holds. A time limit wouldn't do, since a pause could use that up.
const max_backlog = 4 << 20
const datagram_overhead = 256  // The socket spends more than this on each.

// The lines of all the datagrams that had arrived by `read_at`, unless there was a flood.
pub data Backlog { lines: List<u8>, read_at: MonotonicTime }

pub fn read_now(socket: net.Socket) -> Backlog { drain(socket, []) }

pub type Arrival = arrived(Backlog) | nothing | socket_failed

// Waits for a datagram, and reads it along with any that are behind it.
pub fn read_next(socket: net.Socket) -> Arrival {
  var lines = List<u8>()
  match Udp.receive(socket, edit lines, max_datagram_size) {
    :ok(_, _) => :arrived(drain(socket, lines))
    :refused | :timed_out | :canceled => :nothing
    :closed | :malformed => :socket_failed
  }
}

// Adds what's in the socket to `lines`. The time is taken before each read, since a pause after the
// last one would otherwise put it ahead of plots that are still unread.
fn drain(socket: net.Socket, take lines: List<u8>) -> Backlog {
  var overhead = 0
  loop {
    read_at = Clock.monotonic()
    lines.push('\n')
    overhead += datagram_overhead
    has_read = Udp.receive_now(socket, edit lines, max_datagram_size) is :ok(_, _)
    if not has_read or lines.size + overhead >= max_backlog { return Backlog { lines, read_at } }
  }
}

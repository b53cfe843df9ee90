// Answers a training console, which sends one command on each line of a TCP connection.
import net
import tasks
import server/listener
import server/mailbox
import ./exercise_clock { Adjustment, ExerciseClock }
import ./picture { Picture, TrackReport, exercise_line }

const max_line_size = 256

pub const options: listener.Options = listener.Options {
  shutdown_timeout: 4s,
  files_per_connection: 0,
  limits: tasks.Limits { cpu: :per_slice(10s), memory: 4 << 20 },
}

// The collector posts each picture here. Consoles only read it.
pub shared port Board = Latest { post, picture }

pub type Latest { current: Frozen<Picture> }

pub fn Latest.new(take first: Picture) -> Latest { Latest { current: Frozen.of(first) } }
fn Latest.post(edit self, take next: Picture) { @current = Frozen.of(next) }
fn Latest.picture(self) -> Frozen<Picture> { @current }

// The collector carries out orders one at a time, and answers each with what it left.
pub shared port Orders = mailbox.Mailbox<Order, Answer>

pub type Order = read_clock | adjust(Adjustment) | new_exercise | confirm(Int)
pub type Answer = clock(ExerciseClock) | track(ExerciseClock, TrackReport) | refused(Refusal)

pub table Refusal | reason: Str {
  bad_rate        | "bad rate"
  no_such_track   | "no such track"
  lone_echo       | "no radar has seen the track twice"
  frozen          | "the exercise is frozen"
}

fn Refusal.reply(self) -> Text { "error {@reason}\nend\n" }

fn Answer.reply(self) -> Text {
  match self {
    :clock(clock) => clock.reply()
    :track(clock, report) => "{exercise_line(clock.start, clock.time())}\n{report.line()}\nend\n"
    :refused(refusal) => refusal.reply()
  }
}

type Command = tracks | radars | order(Order) | refused(Refusal) | unknown

fn parse_command(line: [u8]) -> Command {
  match line.utf8_lossy().words().list() {
    ["tracks"] => :tracks
    ["radars"] => :radars
    ["clock"] => :order(:read_clock)
    ["new"] => :order(:new_exercise)
    ["freeze"] => :order(:adjust(:freeze))
    ["resume"] => :order(:adjust(:resume))
    ["rate", text] if exercise_clock.parse_rate(text) is some(rate) => :order(:adjust(:rate(rate)))
    ["rate", ..] => :refused(:bad_rate)
    ["confirm", text] if text.parse_digits(10) is some(number) => :order(:confirm(number))
    ["confirm", ..] => :refused(:no_such_track)
    else => :unknown
  }
}

pub fn handle_connection(edit connection: listener.Connection) {
  // A list of tracks is written from the picture that was last fetched from the board.
  claim before Picture.tracks_reply(shown) {
    last Board.picture returned posted and identical(shown.tracks, posted.tracks)
  }

  loop {
    connection.mark_idle()
    line = connection.read_line(max_line_size)
    connection.send(match parse_command(line) {
      :tracks => Board.picture().tracks_reply()
      :radars => Board.picture().radars_reply()
      :refused(refusal) => refusal.reply()

      // The call fails only if this connection or the server is ending.
      :order(order) => mailbox.call(Orders, order).reply() catch _ { return }

      // A bad line closes the connection, since the client may be speaking some other protocol.
      :unknown => return connection.send("error unknown command\n")
    })
  }
}

pub fn send_goodbye(socket: net.Conn, reason: listener.EndReason) {
  match reason {
    :full => _ = Net.write(socket, "error too many consoles\n")
    :too_long => _ = Net.write(socket, "error line too long\n")
    :draining | :idle | :stopped(_) | :closed | :aborted => {}
  }
}

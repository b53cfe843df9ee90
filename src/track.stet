// The life of one track: which plots it may take, when it's confirmed, and when it's lost.
import ./filter { Estimate, Measurement }
import ./plot { Plot }

const sweeps_to_confirm = 4

pub type Status = tentative | confirmed | coasting

// What a track has had from one radar.
type Contact { latest: Plot, sweeps: Int }

pub type Track {
  pub readonly number: Int,
  pub readonly estimate: Estimate,
  contacts: Map<Size, Contact>,  // by radar
}

pub fn Track.new(number: Int, plot: Plot, measurement: Measurement) -> Track {
  var contacts = Map<Size, Contact>()
  contacts[plot.radar] = Contact { latest: plot, sweeps: 1 }
  Track { number, estimate: Estimate(measurement), contacts }
}

// An echo that's split across the start of a sweep has two sweep numbers, so the times have to be
// well apart too.
pub fn Track.can_take(self, plot: Plot) -> Bool {
  contact = @contacts.get(plot.radar) else return true
  plot.sweep > contact.latest.sweep and plot.time - contact.latest.time >= plot.period / 2
}

pub fn Track.feed(edit self, plot: Plot, measurement: Measurement) {
  require @can_take(plot)

  sweeps = (@contacts.get(plot.radar)?.sweeps else 0) + 1
  @contacts[plot.radar] = Contact { latest: plot, sweeps }
  @estimate = @estimate.updated(measurement)
}

// Each radar's sweeps are counted apart, since several radars can all see one passing echo.
fn Track.was_seen_on(self, sweeps: Int) -> Bool {
  @contacts.any((_, contact) => contact.sweeps >= sweeps)
}

pub fn Track.is_established(self) -> Bool { @was_seen_on(sweeps_to_confirm) }
pub fn Track.has_velocity(self) -> Bool { @was_seen_on(2) }

// Whether each radar that has seen it has since missed it this many times in a row. A sweep counts
// as missed once it's half a period overdue.
fn Track.has_missed(self, sweeps: Int, now: Moment) -> Bool {
  @contacts.all((_, contact) => {
    now - contact.latest.time > contact.latest.period * sweeps + contact.latest.period / 2
  })
}

pub fn Track.status(self, now: Moment) -> Status {
  if not @is_established() { return :tentative }
  if @has_missed(1, now) { :coasting } else { :confirmed }
}

// The less that's known of a track, the sooner it's given up, since its wide gate collects false
// echoes.
pub fn Track.is_lost(self, now: Moment) -> Bool {
  @has_missed(if @is_established() { 6 } else if @has_velocity() { 2 } else { 1 }, now)
}

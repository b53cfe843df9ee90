// The life of one track: which plots it may take, when it's confirmed, and when it's lost.
part fitting

import ./filter { Estimate }
import ./gate { Batch, Gate }
import ./geometry { Disc }
import ./measurement { Measurement }
import ./plot { Plot, in_order, periods_agree, same_sweep }
import ./score
import ./turn { Leg }

const sweeps_to_confirm = 4

// A track may miss only as many sweeps as its plots have earned, so that it can't live on a false
// echo now and then.
const credit_per_plot = 2
const max_credit = 6
const max_early_credit = 2  // until the radar has seen it on enough sweeps to confirm it

pub type Status = tentative | confirmed | coasting

// What a track has had from one radar.
type Contact {
  latest: Plot,
  sweeps: Size = 1,  // how many have given it a plot
  credit: Size = 1,  // how many missed sweeps in a row end the contact
}

// Where one radar last saw a track, and the leg up to there. It's kept apart from the contact,
// since it's large, and contacts are searched for every track in every slice.
type Trail { end: Measurement, leg: Leg? = none }

// A sweep counts as missed once it's half a period overdue.
spec fn missed_since(plot: Plot, now: Moment) -> Int {
  period = plot.period.micros()
  max((2 * (now.micros() - plot.time.micros()) - period).floor_div(2 * period), 0)
}

// The sixth sweep after it isn't yet half a period overdue.
pub spec fn is_recent(plot: Plot, now: Moment) -> Bool {
  2 * (now.micros() - plot.time.micros()) < 13 * plot.period.micros()
}

// The sweeps that one radar's plots have earned a track, by the rule in NOTES.md.
spec fn earned(plots: [Plot]) -> Int {
  claim 1 <= result <= 6

  if plots.size <= 1 { return 1 }
  last = plots.size - 1
  left = earned(plots[..last]) + 2 - missed_since(plots[last - 1], plots[last].time)
  min(max(left, 1), if plots.size < 4 { 2 } else { 6 })
}

spec fn has_run_out(plots: [Plot], now: Moment) -> Bool {
  latest = plots.last() else return true
  missed_since(latest, now) >= earned(plots)
}

spec fn from_radar(plots: [Plot], radar: Size) -> [Plot] {
  plots.filter(plot => plot.radar == radar)
}

// One radar has given at least this many of the plots.
pub spec fn has_sweeps(plots: [Plot], sweeps: Int) -> Bool {
  any plot in plots { plots.count(other => other.radar == plot.radar) >= sweeps }
}

fn Contact.missed(self, now: Moment) -> Int {
  claim result == missed_since(@latest, now)
  claim (result == 0) == @latest.is_fresh(now)
  claim (result < 6) == is_recent(@latest, now)

  half_period = (@latest.period + 1us) / 2  // rounded up
  max((now - @latest.time - half_period) / @latest.period, 0)
}

fn Contact.renew(edit self, plot: Plot) {
  @sweeps += 1
  limit = if @sweeps >= sweeps_to_confirm { max_credit } else { max_early_credit }
  @credit = (@credit - @missed(plot.time) + credit_per_plot).clamp(1, limit)
  @latest = plot
}

pub type Track {
  pub readonly number: Int,
  pub readonly estimate: Estimate,
  contacts: Map<Size, Contact>,               // by radar
  trails: Map<Size, Trail>,                   // by radar
  pub readonly plots: ProofOnly<List<Plot>>,  // all that have fed it, in that order
  pub readonly is_confirmed_by_hand: Bool = false,
}
  // It has at most one plot from each sweep of each radar.
  claim every j in 0..@plots.size {
    every i in 0..j { not same_sweep(@plots[i], @plots[j]) }
  }

  claim every a in @plots {
    every b in @plots { periods_agree(a, b) }
  }

  // A lone echo can't be confirmed by hand, and only `confirm` does that.
  claim if @is_confirmed_by_hand { has_sweeps(@plots, 2) }
  claim every method except [confirm] { @is_confirmed_by_hand == old @is_confirmed_by_hand }

  // It's never tentative again.
  claim every method {
    if (old self).is_established() { @is_established() }
  }

  // The contacts are true to the plots.
  claim @plots.size > 0
  claim every plot in @plots {
    @contacts.get(plot.radar) is some(contact) and in_order(plot, contact.latest)
  }

  claim every radar, contact in @contacts {
    contact.latest.radar == radar
      and @plots.has(contact.latest)
      and contact.sweeps == @plots.count(plot => plot.radar == radar)
  }

  claim every radar, contact in @contacts {
    from_radar(@plots, radar).last() == contact.latest
      and contact.credit == earned(from_radar(@plots, radar))
  }

pub fn Track.new(number: Int, plot: Plot, measurement: Measurement) -> Track {
  claim result.number == number and result.plots == [plot] and not result.is_confirmed_by_hand

  var contacts = Map<Size, Contact>()
  contacts[plot.radar] = Contact { latest: plot }
  trails = Map.of_pairs([(plot.radar, Trail { end: measurement })])
  Track { number, estimate: Estimate(measurement), contacts, trails, plots: proof_only([plot]) }
}

// Turns alone don't tell sweeps apart. An echo that's split across north falls in two turns, and an
// aircraft that crosses north against the beam is met twice in one.
pub fn Track.can_take(self, plot: Plot) -> Bool {
  // It refuses a plot only if it has one from that sweep already, or a later one from that radar.
  claim result == every had in @plots {
    if had.radar == plot.radar { in_order(had, plot) and not same_sweep(had, plot) }
  }

  contact = @contacts.get(plot.radar) else return true
  gap = plot.time - contact.latest.time
  if plot.turn == contact.latest.turn { return gap * 10 >= plot.period * 9 }
  plot.turn > contact.latest.turn and gap * 2 >= plot.period
}

// Returns the leg to a plot from its radar's last one.
pub fn Track.leg_to(self, plot: Plot, measurement: Measurement) -> Leg? {
  Leg { from: (try @trails.get(plot.radar)).end, to: measurement }
}

pub fn Track.feed(edit self, plot: Plot, measurement: Measurement) {
  proved require @can_take(plot)
  proved require every had in @plots { periods_agree(had, plot) }
  claim @number == old @number and @plots == old @plots + [plot]

  @plots = proof_only(@plots + [plot])
  if edit @contacts.get(plot.radar) is some(contact) {
    contact.renew(plot)
    prove contact.credit == earned(from_radar(@plots, plot.radar))
  } else {
    @contacts[plot.radar] = Contact { latest: plot }
  }

  @trails[plot.radar] = Trail { end: measurement, leg: @leg_to(plot, measurement) }
  @estimate = @estimate.updated(measurement)
}

// Each radar's sweeps are counted apart, since several radars can all see one passing echo.
fn Track.was_seen_on(self, sweeps: Int) -> Bool {
  @contacts.any((_, contact) => contact.sweeps >= sweeps)
}

pub fn Track.is_established(self) -> Bool {
  @is_confirmed_by_hand or @was_seen_on(sweeps_to_confirm)
}

// Until one radar has seen it twice, it has no velocity and may be a lone echo.
pub fn Track.was_seen_twice(self) -> Bool {
  claim result == has_sweeps(@plots, 2)

  @was_seen_on(2)
}

// It's the other track in every way, except that it has been confirmed by hand.
pub spec fn Track.is_confirmation_of(self, other: Track) -> Bool {
  identical(self, Track { ..other, is_confirmed_by_hand: true })
}

pub fn Track.confirm(edit self) {
  proved require @was_seen_twice()
  claim @is_confirmation_of(old self)

  @is_confirmed_by_hand = true
}

pub fn Track.status(self, now: Moment) -> Status {
  // It's tentative until it has four plots from one radar, or a controller confirms it.
  claim (result is not :tentative) == (@is_confirmed_by_hand or has_sweeps(@plots, 4))

  // A lone echo is never confirmed, even if several radars see it.
  claim result is :tentative or has_sweeps(@plots, 2)

  // From then on, it's confirmed if it has a fresh plot, and never otherwise.
  claim (result is :confirmed)
    == (result is not :tentative and any plot in @plots { plot.is_fresh(now) })

  if not @is_established() { return :tentative }
  if @contacts.any((_, contact) => contact.missed(now) == 0) { :confirmed } else { :coasting }
}

pub fn Track.is_lost(self, now: Moment) -> Bool {
  // It's lost when it has used up what it earned from every radar.
  claim result == every plot in @plots { has_run_out(from_radar(@plots, plot.radar), now) }

  // It's never lost with a fresh plot, and never outlasts six missed sweeps of each radar.
  claim if result {
    every plot in @plots { not plot.is_fresh(now) }
  }

  claim result or any plot in @plots { is_recent(plot, now) }

  @contacts.all((_, contact) => contact.missed(now) >= contact.credit)
}

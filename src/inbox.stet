// Datagrams arrive late, out of order and twice. The inbox holds their plots for a while, and then
// releases each one once, in order of time.
import ./plot { Plot }

// The quota is for each radar, so that one can't crowd out the others.
const max_waiting = 2000
const max_lead = 60s

pub type Verdict = accepted | duplicate | late | early | overflow

pub type Inbox {
  pub readonly closed_until: Moment,  // Every plot from before this has been released or refused.
  pub readonly waiting: Set<Plot> = Set(),
  counts: Map<Size, Int> = Map(),  // how many of each radar's plots are waiting
}
  claim every plot in @waiting { plot.time >= @closed_until }
  claim every radar: Size {
    (@counts.get(radar) else 0) == @waiting.keys().count(plot => plot.radar == radar)
  }
  claim every _, count in @counts { 0 <= count <= max_waiting }

pub fn Inbox.new(start: Moment) -> Inbox { Inbox { closed_until: start } }

// It's not late, over a minute early, a duplicate or beyond its radar's quota.
pub spec fn Inbox.should_accept(self, plot: Plot, now: Moment) -> Bool {
  @closed_until <= plot.time <= now + 60s
    and not @waiting.has(plot)
    and @waiting.keys().count(other => other.radar == plot.radar) < 2000
}

pub fn Inbox.add(edit self, plot: Plot, now: Moment) -> Verdict {
  claim (result is :accepted) == (old self).should_accept(plot, now)
  claim every other: Plot {
    @waiting.has(other) == ((old @waiting).has(other) or (other == plot and result is :accepted))
  }

  claim @closed_until == old @closed_until

  if plot.time < @closed_until { return :late }
  if plot.time > now + max_lead { return :early }
  if @waiting.has(plot) { return :duplicate }
  if (@counts.get(plot.radar) else 0) >= max_waiting { return :overflow }
  @waiting.add(plot)
  @counts.increment(plot.radar)
  :accepted
}

pub spec fn is_within_quota(plots: [Plot]) -> Bool {
  every radar: Size { plots.count(plot => plot.radar == radar) <= max_waiting }
}

// Removes the plots from before `end`, and refuses any more of those.
pub fn Inbox.release(edit self, end: Moment) -> List<Plot> {
  // No plot is released twice, by this call or by two calls.
  claim result.all_distinct(plot => plot)
  claim every plot in result { old @closed_until <= plot.time < @closed_until }
  claim is_within_quota(result)
  claim @closed_until == max(old @closed_until, end)

  // No plot is lost or made up: each is released if it's due, and otherwise goes on waiting.
  claim every plot: Plot {
    result.has(plot) == ((old @waiting).has(plot) and plot.time < end)
  }

  claim every plot: Plot {
    @waiting.has(plot) == ((old @waiting).has(plot) and plot.time >= end)
  }

  due = @peek(end)
  @waiting.retain(plot => plot.time >= end)
  for at, plot in due {
    invariant every radar: Size {
      (@counts.get(radar) else 0)
        == ((old @counts).get(radar) else 0) - due[..at].count(each => each.radar == radar)
    }

    @counts.get_or_insert(plot.radar, 0) -= 1
  }

  @closed_until = max(@closed_until, end)
  due
}

// Returns the waiting plots from before `end`. Their order doesn't depend on how they arrived.
pub fn Inbox.peek(self, end: Moment) -> List<Plot> {
  claim result.all_distinct(plot => plot)
  claim every plot in result { @closed_until <= plot.time < end }
  claim is_within_quota(result)
  claim is_permutation(result, @waiting.keys().filter(plot => plot.time < end))
  claim every i in 1..result.size { result[i - 1].time <= result[i].time }

  @waiting.keys()
    .filter(plot => plot.time < end)
    .sorted_by(plot => (plot.time, plot.radar, plot.bearing, plot.range))
}

pub fn Inbox.earliest(self) -> Moment? {
  claim every plot in @waiting { result is some(time) and time <= plot.time }

  @waiting.map(plot => plot.time).min()
}

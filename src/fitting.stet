// Which gates a track has, and how a plot fits them.
part of track

// A plot is scored by the best of a track's `gates`. If it's outside them, it may still fit the
// gate `on_turn`, if a standard turn explains it, or else the gate that the track would have
// `afresh`.
//
// Only the narrow gate allows for how far a new track can lag behind a fast aircraft. So one that's
// confirmed by hand keeps that gate too, for as long as it would have been tentative.
table Stage          | gates: [Gate]    | on_turn: Gate? | afresh: Gate? {
  seen_once          | [:narrow]        | none           | none
  tentative          | [:narrow]        | :turning       | :narrow
  confirmed_by_hand  | [:narrow, :wide] | :turning       | none
  confirmed_by_plots | [:wide]          | :turning       | none
}

fn Track.stage(self) -> Stage {
  if not @was_seen_twice() { return :seen_once }
  if @was_seen_on(sweeps_to_confirm) { return :confirmed_by_plots }
  if @is_confirmed_by_hand { :confirmed_by_hand } else { :tentative }
}

// A plot may be the first to show how a track moves, or carry it onward the way that it's going.
// One that fits only afresh has no gain, since it's never given to the track. It can only show that
// the track's line flies another way.
pub type Fit = first(gain: u32) | onward(gain: u32) | afresh

pub fn Fit.gain(self) -> u32? {
  match self {
    :first(gain) | :onward(gain) => gain
    :afresh => none
  }
}

pub fn Track.fit(self, plot: Plot, measurement: Measurement) -> Fit? {
  stage = @stage()
  misfit = (@best_misfit(stage.gates, measurement) else @misfit_on_turn(stage, measurement))
    else return if @fits_afresh(stage, plot, measurement) { :afresh } else { none }

  if stage is :seen_once {
    :first(score.gain(score.leveled(misfit, @estimate, measurement)))
  } else {
    :onward(score.gain(misfit))
  }
}

fn Track.best_misfit(self, gates: [Gate], measurement: Measurement) -> F64? {
  var best: F64? = none
  for gate in gates {
    misfit = gate.misfit(@estimate, measurement) else continue
    best = min(misfit, best else misfit)
  }

  best
}

fn Track.misfit_on_turn(self, stage: Stage, measurement: Measurement) -> F64? {
  gate = try stage.on_turn
  is_on_turn = @trails.any((_, trail) => trail.leg is some(leg) and leg.could_turn_to(measurement))
  if is_on_turn { gate.misfit(@estimate, measurement) } else { none }
}

fn Track.fits_afresh(self, stage: Stage, plot: Plot, measurement: Measurement) -> Bool {
  stage.afresh is some(gate)
    and @estimate_afresh(plot.radar, plot.time) is some(estimate)
    and gate.misfit(estimate, measurement) is not none
}

// A track may have taken a neighbor's plot, and be going the wrong way. This is how it would stand
// if this radar's last plot were its first, so long as no sweep has been missed since.
fn Track.estimate_afresh(self, radar: Size, now: Moment) -> Estimate? {
  if (try @contacts.get(radar)).missed(now) > 0 { return none }
  Estimate((try @trails.get(radar)).end)
}

// A stage's `gates` and `on_turn`, less any that add nothing to its reach.
fn Stage.outer_gates(self) -> List<Gate> {
  widest = @on_turn else return @gates
  @gates.filter(gate => not widest.outreaches(gate)) + [widest]
}

// A reach is needed for every track in every slice, so these are worked out just once.
const outer_gates_by_stage: List<List<Gate>> = Stage.all.map(stage => stage.outer_gates())

// It holds all the gates of the track's stage, for a batch of this radar's plots.
pub fn Track.reach(self, radar: Size, batch: Batch) -> Disc {
  stage = @stage()
  reach = batch.reach(@estimate, outer_gates_by_stage[Int(stage)])
  gate = stage.afresh else return reach
  estimate = @estimate_afresh(radar, batch.from) else return reach
  reach.around(batch.reach(estimate, [gate]))
}

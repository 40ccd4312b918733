// Groups disputes, so that a drifting gauge makes one row of a report and not hundreds.
import ./comparison { Dispute }
import ./station { Gauge, Station }
import ./times { Second }

// Disputes of one kind, each of which follows soon after the one before.
pub data Episode { first: Second, last: Second, times: Int, outvoted: Gauge?, spread: Int }

pub type Episodes {
  pub readonly all: List<Episode> = [],  // In order of their first times.
  latest: Map<Gauge?, Int> = Map(),      // The position of each kind's latest.
}

pub fn Episodes.new() -> Episodes { Episodes {} }

// Adds a dispute that's later than all of those so far.
pub fn Episodes.add(edit self, dispute: Dispute, station: Station) {
  Dispute { time, outvoted, spread } = dispute
  if @latest.get(outvoted) is some(at)
      and (time - @all[at].last) / station.step <= station.settle_readings {
    edit episode = @all[at]
    episode.last = time
    episode.times += 1
    episode.spread = max(episode.spread, spread)
    return
  }

  @latest[outvoted] = @all.size
  @all.push(Episode { first: time, last: time, times: 1, outvoted, spread })
}

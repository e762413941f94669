// The terms that the claims in core/borrowing.stet are written in.

part of borrowing

// Whether a sample leaves the pools as `next`, and gives the channels these drifts.
pub spec fn Pools.advance_to(
  self,
  next: Pools,
  drifts: [Parts],
  offers: [Offer],
  timing: Timing,
) -> Bool {
  step = Parts.of(next.overall.assumed) else return false
  loan = @loan(step, offers, timing)
  @fit(offers.size)
    and next.places == @places
    and @overall.may_lend(step, offers, timing)
    and @overall.advances_to(next.overall, offers, false, timing)
    and next.borrowers.size == drifts.size == @borrowers.size
    and every at, borrower in @borrowers {
      borrower.leads_to(next.borrowers[at], drifts[at], offers[at], offers, loan, timing)
    }
}

pub spec fn Pools.ends_as(self, next: Pools, endings: [Ending]) -> Bool {
  @fit(endings.size)
    and next.places == @places
    and @overall.ends_as(next.overall, endings, false)
    and next.borrowers.size == @borrowers.size
    and every at, borrower in @borrowers {
      borrower.ends_as(next.borrowers[at], endings[at].reset, endings)
    }
}

pub spec fn Pools.tares_as(self, next: Pools, channel: Int, reset: Reset) -> Bool {
  next.places == @places
    and @overall.tares_as(next.overall, channel, reset)
    and next.borrowers.size == @borrowers.size
    and every at, borrower in @borrowers {
      borrower.tares_as(next.borrowers[at], channel, reset, at == channel)
    }
}

// What the shared pool lends in a sample, if its lenders' average step is this.
pub spec fn Pools.loan(self, step: Parts, offers: [Offer], timing: Timing) -> Loan? {
  if not (@fit(offers.size) and @overall.has_lender(offers, timing)) { return none }
  Loan { step, evidence: @evidence(offers, timing) }
}

// It has an empty level for each of the channel's neighbors.
pub spec fn Pools.pool_of(self, channel: Int) -> Pool {
  borrower = @borrowers.get(channel) else return @overall
  borrower.own_pool() else @overall
}

pub spec fn Pools.lead_of(self, channel: Int) -> Lead {
  @borrowers.get(channel)?.lead() else Lead {}
}

pub spec fn Pools.ledger_of(self, channel: Int) -> Ledger? {
  (try @borrowers.get(channel)).ledger()
}

pub spec fn Pools.fit(self, channel_count: Int) -> Bool {
  @borrowers.size == channel_count
    and @overall.fits(channel_count)
    and every borrower in @borrowers { borrower.fits(channel_count) }
}

// Whether each channel borrows as its sensor says.
pub spec fn Pools.suit(self, sensors: [Sensor]) -> Bool {
  @borrowers.size == sensors.size
    and @is_indexed()
    and every at, borrower in @borrowers { borrower.suits(sensors[at]) }
}

// Whether each channel is at its own number in the shared pool, and at its places in the others.
pub spec fn Pools.is_indexed(self) -> Bool {
  @overall.levels.size == @borrowers.size
    and (every at, level in @overall.levels { level.channel == at })
    and are_places(@places, @borrowers)
}

pub spec fn neighbors_exist(sensors: [Sensor]) -> Bool {
  every sensor in sensors {
    if sensor.neighbors is :only(listed) {
      every channel in listed { 0 <= channel < sensors.size }
    }
  }
}

pub spec fn is_neighbor(sensor: Sensor, other: Int) -> Bool {
  match sensor.neighbors {
    :everyone => true
    :only(listed) => any channel in listed { channel == other }
  }
}

// Works out the drift of a channel that can't see its own, from that of its resting neighbors.

import ./borrower { Borrower }
import ./drift { Parts }
import ./lead { Lead, Loan }
import ./offer { Ending, Offer, Reset }
import ./places { Place, are_places, find_places }
import ./pool { Evidence, Pool }
import ./ratio { Ledger }
import ./settings { Sensor, Timing }

// Those that borrow from everyone share the `overall` pool, so that a sample's cost doesn't grow
// with the square of its size.
pub data Pools { overall: Pool, borrowers: List<Borrower>, places: List<List<Place>> }

pub fn Pools.new(sensors: [Sensor]) -> Pools {
  proved require neighbors_exist(sensors)
  claim result.suit(sensors)

  borrowers = sensors.map(sensor => Borrower(sensor))
  places = find_places(borrowers)
  Pools { overall: Pool(List.filled_by(sensors.size, channel => channel)), borrowers, places }
}

// Takes one sample's offers, and returns how far each channel drifts in it.
pub fn Pools.follow(edit self, offers: [Offer], timing: Timing) -> List<Parts> {
  proved require @fit(offers.size)
  claim (old self).lead_to(self, result, offers, timing)

  evidence = @evidence(offers, timing)
  lent = @overall.lend(offers, timing)
  @overall.advance(offers, lent else 0, is_followed: false, timing)

  loan = lent.map(step => Loan { step, evidence })
  var drifts = List.filled(offers.size, Parts(0))
  for at, edit borrower in @borrowers {
    drifts[at] = borrower.follow(offers[at], offers, loan, timing)
  }

  drifts
}

// The shared pool's evidence is slow to gather, so it's none unless somebody lends and some channel
// has a lead.
fn Pools.evidence(self, offers: [Offer], timing: Timing) -> Evidence? {
  proved require @fit(offers.size)

  is_needed =
    @borrowers.any(borrower => borrower.has_lead()) and @overall.has_lender(offers, timing)
  if is_needed { @overall.evidence(offers, timing) } else { none }
}

// A re-zeroing is told to the channel's empty levels, and to its borrower, which is where a tare
// differs. A sample may have any number of them, so it goes through the pools in order.
pub fn Pools.end_sample(edit self, endings: [Ending]) {
  proved require @fit(endings.size)
  proved require every ending in endings { ending.reset is none or not ending.was_at_rest }
  claim (old self).ends_as(self, endings)

  @overall.rezero_levels(endings)
  for at, edit borrower in @borrowers {
    if endings[at].reset is some(reset) {
      // This starts afresh each neighbor that was re-zeroed too, since none of those was at rest.
      borrower.rezero(reset, :sample(endings))
    } else if edit borrower.own_pool() is some(pool) {
      pool.rezero_levels(endings)
    }
  }
}

// A tare has just one, so it looks up that channel's places.
pub fn Pools.tare(edit self, channel: Size, reset: Reset) {
  proved require channel < @borrowers.size and @is_indexed()
  claim (old self).tares_as(self, channel, reset)

  @overall.rezero_level(channel, reset)
  for done, Place { borrower, at } in @places[channel] {
    invariant every owner, before in old @borrowers {
      before.differs_in_levels(@borrowers[owner])
        and if before.own_pool() is some(pool) and @borrowers[owner].own_pool() is some(next) {
          every index, level in pool.levels {
            is_done = @places[channel][..done].has(Place { borrower: owner, at: index })
            next.levels[index] == if is_done { level.after_reset(reset) } else { level }
          }
        }
    }

    if edit @borrowers[borrower].own_pool() is some(pool) { pool.rezero_level(at, reset) }
  }

  @borrowers[channel].rezero(reset, :tare)
}

pub spec fn Pools.lead_to(
  self,
  next: Pools,
  drifts: [Parts],
  offers: [Offer],
  timing: Timing,
) -> Bool {
  step = Parts.of(next.overall.assumed) else return false
  loan = @loan(step, offers, timing)
  @fit(offers.size)
    and next.places == @places
    and @overall.may_lend(step, offers, timing)
    and @overall.advances_to(next.overall, offers, false, timing)
    and next.borrowers.size == drifts.size == @borrowers.size
    and every at, borrower in @borrowers {
      borrower.leads_to(next.borrowers[at], drifts[at], offers[at], offers, loan, timing)
    }
}

pub spec fn Pools.ends_as(self, next: Pools, endings: [Ending]) -> Bool {
  @fit(endings.size)
    and next.places == @places
    and @overall.ends_as(next.overall, endings, false)
    and next.borrowers.size == @borrowers.size
    and every at, borrower in @borrowers {
      borrower.ends_as(next.borrowers[at], endings[at].reset, endings)
    }
}

pub spec fn Pools.tares_as(self, next: Pools, channel: Int, reset: Reset) -> Bool {
  next.places == @places
    and @overall.tares_as(next.overall, channel, reset)
    and next.borrowers.size == @borrowers.size
    and every at, borrower in @borrowers {
      borrower.tares_as(next.borrowers[at], channel, reset, at == channel)
    }
}

// What the shared pool lends in a sample, if its lenders' average step is this.
pub spec fn Pools.loan(self, step: Parts, offers: [Offer], timing: Timing) -> Loan? {
  if not (@fit(offers.size) and @overall.has_lender(offers, timing)) { return none }
  Loan { step, evidence: @evidence(offers, timing) }
}

// It has an empty level for each of the channel's neighbors.
pub spec fn Pools.pool_of(self, channel: Int) -> Pool {
  borrower = @borrowers.get(channel) else return @overall
  borrower.own_pool() else @overall
}

pub spec fn Pools.lead_of(self, channel: Int) -> Lead {
  @borrowers.get(channel)?.lead() else Lead {}
}

pub spec fn Pools.ledger_of(self, channel: Int) -> Ledger? {
  (try @borrowers.get(channel)).ledger()
}

pub spec fn Pools.fit(self, channel_count: Int) -> Bool {
  @borrowers.size == channel_count
    and @overall.fits(channel_count)
    and every borrower in @borrowers { borrower.fits(channel_count) }
}

// Whether each channel borrows as its sensor says.
pub spec fn Pools.suit(self, sensors: [Sensor]) -> Bool {
  @borrowers.size == sensors.size
    and @is_indexed()
    and every at, borrower in @borrowers { borrower.suits(sensors[at]) }
}

// Whether each channel is at its own number in the shared pool, and at its places in the others.
pub spec fn Pools.is_indexed(self) -> Bool {
  @overall.levels.size == @borrowers.size
    and (every at, level in @overall.levels { level.channel == at })
    and are_places(@places, @borrowers)
}

pub spec fn neighbors_exist(sensors: [Sensor]) -> Bool {
  every sensor in sensors {
    if sensor.neighbors is :only(listed) {
      every channel in listed { 0 <= channel < sensors.size }
    }
  }
}

pub spec fn is_neighbor(sensor: Sensor, other: Int) -> Bool {
  match sensor.neighbors {
    :everyone => true
    :only(listed) => any channel in listed { channel == other }
  }
}

// Works out the drift of a channel that can't see its own, from that of its resting neighbors.

part terms/borrowing

import ./borrower { Borrower }
import ./drift { Parts, parts_per_sample }
import ./lead { Lead, Loan }
import ./offer { Ending, Offer, Reset }
import ./places { Place, are_places, find_places }
import ./pool { Evidence, Pool }
import ./ratio { Ledger }
import ./settings { Sensor, Timing }

// Those that borrow from everyone share the `overall` pool, so that a sample's cost doesn't grow
// with the square of its size.
pub data Pools { overall: Pool, borrowers: List<Borrower>, places: List<List<Place>> }

pub fn Pools.new(sensors: [Sensor]) -> Pools {
  proved require neighbors_exist(sensors)
  claim result.suit(sensors)

  borrowers = sensors.map(sensor => Borrower(sensor))
  places = find_places(borrowers)
  Pools { overall: Pool(List.filled_by(sensors.size, channel => channel)), borrowers, places }
}

// Takes one sample's offers, and returns how far each channel drifts in it.
pub fn Pools.follow(edit self, offers: [Offer], timing: Timing) -> List<Parts> {
  proved require @fit(offers.size)
  claim (old self).advance_to(self, result, offers, timing)

  // No channel borrows more than the limit allows.
  claim every at, offer in offers {
    offer.rest is not none or result[at].abs() <= parts_per_sample(timing.drift_limit)
  }

  evidence = @evidence(offers, timing)
  lent = @overall.lend(offers, timing)
  @overall.advance(offers, lent else 0, is_followed: false, timing)

  loan = lent.map(step => Loan { step, evidence })
  var drifts = List.filled(offers.size, Parts(0))
  for at, edit borrower in @borrowers {
    drifts[at] = borrower.follow(offers[at], offers, loan, timing)
  }

  drifts
}

// The shared pool's evidence is slow to gather, so it's none unless somebody lends and some channel
// has a lead.
fn Pools.evidence(self, offers: [Offer], timing: Timing) -> Evidence? {
  proved require @fit(offers.size)

  is_needed =
    @borrowers.any(borrower => borrower.has_lead()) and @overall.has_lender(offers, timing)
  if is_needed { @overall.evidence(offers, timing) } else { none }
}

// A re-zeroing is told to the channel's empty levels, and to its borrower, which is where a tare
// differs. A sample may have any number of them, so it goes through the pools in order.
pub fn Pools.end_sample(edit self, endings: [Ending]) {
  proved require @fit(endings.size)
  proved require every ending in endings { ending.reset is none or not ending.was_at_rest }
  claim (old self).ends_as(self, endings)

  @overall.rezero_levels(endings)
  for at, edit borrower in @borrowers {
    if endings[at].reset is some(reset) {
      // This starts afresh each neighbor that was re-zeroed too, since none of those was at rest.
      borrower.rezero(reset, :sample(endings))
    } else if edit borrower.own_pool() is some(pool) {
      pool.rezero_levels(endings)
    }
  }
}

// A tare is of just one channel, so this looks up its places.
pub fn Pools.tare(edit self, channel: Size, reset: Reset) {
  proved require channel < @borrowers.size and @is_indexed()
  claim (old self).tares_as(self, channel, reset)

  @overall.rezero_level(channel, reset)
  for done, Place { borrower, at } in @places[channel] {
    invariant every owner, before in old @borrowers {
      before.differs_in_levels(@borrowers[owner])
        and if before.own_pool() is some(pool) and @borrowers[owner].own_pool() is some(next) {
          every index, level in pool.levels {
            is_done = @places[channel][..done].has(Place { borrower: owner, at: index })
            next.levels[index] == if is_done { level.after_reset(reset) } else { level }
          }
        }
    }

    if edit @borrowers[borrower].own_pool() is some(pool) { pool.rezero_level(at, reset) }
  }

  @borrowers[channel].rezero(reset, :tare)
}

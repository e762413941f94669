// Works out the drift of a channel that can't see its own, from that of its resting neighbors.

import ./borrower { Borrower }
import ./drift { Parts }
import ./lead { Lead, Loan }
import ./offer { Ending, Offer, Reset }
import ./pool { Evidence, Pool }
import ./ratio { Ledger }
import ./settings { Sensor, Timing }

// Those that borrow from everyone share the `overall` pool, so that a sample's cost doesn't grow
// with the square of its size.
pub data Pools { overall: Pool, borrowers: List<Borrower> }

pub fn Pools.new(sensors: [Sensor]) -> Pools {
  proved require neighbors_exist(sensors)
  claim result.suit(sensors)

  Pools {
    overall: Pool(List.filled_by(sensors.size, channel => channel)),
    borrowers: sensors.map(sensor => Borrower(sensor)),
  }
}

// Takes one sample's offers, and returns how far each channel drifts in it.
pub fn Pools.follow(edit self, offers: [Offer], timing: Timing) -> List<Parts> {
  proved require @fit(offers.size)
  claim (old self).lead_to(self, result, offers, timing)

  evidence = @evidence(offers, timing)
  lent = @overall.lend(offers, timing)
  @overall.advance(offers, lent else 0, is_followed: false, timing)

  loan = lent.map(step => Loan { step, evidence })
  var drifts = List.filled(offers.size, Parts(0))
  for at, edit borrower in @borrowers {
    drifts[at] = borrower.follow(offers[at], offers, loan, timing)
  }

  drifts
}

// The shared pool's evidence is slow to gather, so it's none unless somebody lends and some channel
// has a lead.
fn Pools.evidence(self, offers: [Offer], timing: Timing) -> Evidence? {
  proved require @fit(offers.size)

  is_needed =
    @borrowers.any(borrower => borrower.has_lead()) and @overall.has_lender(offers, timing)
  if is_needed { @overall.evidence(offers, timing) } else { none }
}

// Takes in a sample's re-zeroings.
pub fn Pools.end_sample(edit self, endings: [Ending]) {
  proved require @fit(endings.size)
  claim (old @overall).ends_as(@overall, endings, false)
  claim @borrowers.size == endings.size
  claim every at, borrower in old @borrowers {
    reset = endings[at].reset
    match borrower {
      :from_everyone(lead) =>
        @borrowers[at] == :from_everyone(reset.map(own => Lead(own.zero)) else lead)
      :from_list(pool) =>
        @borrowers[at] is :from_list(next) and pool.ends_as(next, endings, reset is not none)
      :at_ratio(pool, ledger) => @borrowers[at] is :at_ratio(next, kept)
        and pool.ends_as(next, endings, reset is not none)
        and kept == if reset is none { ledger } else { ledger.cleared() }
    }
  }

  @overall.end_sample(endings, false)
  for at, edit borrower in @borrowers {
    reset = endings[at].reset
    if edit borrower.own_pool() is some(pool) { pool.end_sample(endings, reset is not none) }
    if reset is some(own) and edit borrower is :from_everyone(lead) { lead = Lead(own.zero) }
    if reset is not none and edit borrower is :at_ratio(_, ledger) { ledger = ledger.cleared() }
  }
}

// Takes in a re-zeroing that the caller asked for. `places` are those of the channel.
pub fn Pools.tare(edit self, channel: Size, places: [Place], reset: Reset) {
  proved require channel < @borrowers.size and @borrowers.size == @overall.levels.size
  proved require every at, level in @overall.levels { level.channel == at }
  proved require every place: Place { places.has(place) == (@channel_at(place) == channel) }
  claim (old @overall).tares_as(@overall, channel, reset)
  claim @borrowers.size == (old @borrowers).size
  claim every at, borrower in old @borrowers {
    match borrower {
      :from_everyone(lead) => @borrowers[at]
        == :from_everyone(if at == channel and reset.is_first { Lead(reset.zero) } else { lead })
      :from_list(pool) => @borrowers[at] is :from_list(next) and pool.tares_as(next, channel, reset)
      :at_ratio(pool, ledger) => @borrowers[at] is :at_ratio(next, kept)
        and pool.tares_as(next, channel, reset)
        and kept == if at == channel { ledger.after_tare() } else { ledger }
    }
  }

  @overall.levels[channel] = @overall.levels[channel].after_reset(reset)
  for Place { borrower, at } in places {
    if edit @borrowers[borrower].own_pool() is some(pool) {
      pool.levels[at] = pool.levels[at].after_reset(reset)
    }
  }

  match edit @borrowers[channel] {
    :from_everyone(lead) => if reset.is_first { lead = Lead(reset.zero) }
    :from_list(_) => {}
    :at_ratio(_, ledger) => ledger = ledger.after_tare()
  }
}

// Where a channel comes on a borrower's list.
pub data Place { borrower: Size, at: Size }

// Finds each channel's places, so that a tare needn't search every list.
pub fn find_places(sensors: [Sensor]) -> List<List<Place>> {
  proved require neighbors_exist(sensors)
  claim are_places(result, sensors)

  var places = List.filled(sensors.size, List<Place>())
  for borrower, sensor in sensors {
    invariant are_places_before(places, sensors, borrower, 0)

    :only(listed) = sensor.neighbors else continue
    for at, channel in listed {
      invariant are_places_before(places, sensors, borrower, at)

      places[channel].push(Place { borrower, at })
    }
  }

  places
}

pub spec fn Pools.lead_to(
  self,
  next: Pools,
  drifts: [Parts],
  offers: [Offer],
  timing: Timing,
) -> Bool {
  step = Parts.of(next.overall.assumed) else return false
  loan = @loan(step, offers, timing)
  @overall.may_lend(step, offers, timing)
    and @overall.advances_to(next.overall, offers, false, timing)
    and next.borrowers.size == drifts.size == @borrowers.size
    and every at, borrower in @borrowers {
      borrower.leads_to(next.borrowers[at], drifts[at], offers[at], offers, loan, timing)
    }
}

// What the shared pool lends in a sample, if its lenders' average step is this.
pub spec fn Pools.loan(self, step: Parts, offers: [Offer], timing: Timing) -> Loan? {
  if not (@fit(offers.size) and @overall.has_lender(offers, timing)) { return none }
  Loan { step, evidence: @evidence(offers, timing) }
}

pub spec fn are_places(places: [List<Place>], sensors: [Sensor]) -> Bool {
  are_places_before(places, sensors, sensors.size, 0)
}

// Whether each channel has just those of its places that come before this one.
spec fn are_places_before(
  places: [List<Place>],
  sensors: [Sensor],
  borrower: Int,
  at: Int,
) -> Bool {
  places.size == sensors.size and every channel, own in places {
    every place: Place {
      is_before = place.borrower < borrower or (place.borrower == borrower and place.at < at)
      own.has(place) == (is_before and listed_at(sensors, place) == channel)
    }
  }
}

spec fn listed_at(sensors: [Sensor], place: Place) -> Int? {
  :only(listed) = (try sensors.get(place.borrower)).neighbors else return none
  listed.get(place.at)
}

spec fn Pools.channel_at(self, place: Place) -> Int? {
  pool = try (try @borrowers.get(place.borrower)).own_pool()
  (try pool.levels.get(place.at)).channel
}

// It has an empty level for each of the channel's neighbors.
pub spec fn Pools.pool_of(self, channel: Int) -> Pool {
  borrower = @borrowers.get(channel) else return @overall
  borrower.own_pool() else @overall
}

pub spec fn Pools.lead_of(self, channel: Int) -> Lead {
  @borrowers.get(channel)?.lead() else Lead {}
}

pub spec fn Pools.ledger_of(self, channel: Int) -> Ledger? {
  (try @borrowers.get(channel)).ledger()
}

pub spec fn Pools.fit(self, channel_count: Int) -> Bool {
  @borrowers.size == channel_count
    and @overall.fits(channel_count)
    and every borrower in @borrowers { borrower.fits(channel_count) }
}

// Whether the shared pool holds every channel, and each borrows as its sensor says.
pub spec fn Pools.suit(self, sensors: [Sensor]) -> Bool {
  @borrowers.size == @overall.levels.size == sensors.size
    and (every at, level in @overall.levels { level.channel == at })
    and every at, borrower in @borrowers { borrower.suits(sensors[at]) }
}

pub spec fn neighbors_exist(sensors: [Sensor]) -> Bool {
  every sensor in sensors {
    if sensor.neighbors is :only(listed) {
      every channel in listed { 0 <= channel < sensors.size }
    }
  }
}

pub spec fn is_neighbor(sensor: Sensor, other: Int) -> Bool {
  match sensor.neighbors {
    :everyone => true
    :only(listed) => any channel in listed { channel == other }
  }
}

// Works out the drift of a channel that can't see its own, from that of its resting neighbors.

import ./drift { Parts }
import ./lead { Lead, Loan }
import ./offer { Ending, Offer, Reset }
import ./pool { Evidence, Pool }
import ./ratio { DriftRatio, ledger_for }
import ./settings { Sensor, Timing }

// A channel that lists its neighbors has a pool of its own. Those that borrow from everyone share
// one, so that a sample's cost doesn't grow with the square of its size, and each has a lead.
pub data Pools { overall: Pool, listed: List<Pool?>, leads: List<Lead?> }

pub fn Pools.new(sensors: [Sensor]) -> Pools {
  proved require neighbors_exist(sensors)
  claim result.suit(sensors)

  Pools {
    overall: Pool(List.filled_by(sensors.size, channel => channel)),
    listed: sensors.map(sensor => if sensor.neighbors is :only(listed) {
      some(Pool(listed, ledger_for(sensor.drift_ratio)))
    } else {
      none
    }),
    leads: sensors.map(sensor => if sensor.neighbors is :everyone { some(Lead {}) } else { none }),
  }
}

// Takes one sample's offers.
pub fn Pools.follow(edit self, offers: [Offer], timing: Timing) {
  proved require @fit(offers.size)
  claim (old @overall).leads_to(@overall, offers, none, timing)
  claim @listed.size == (old @listed).size
  claim every at, pool in old @listed {
    if pool is some(own) {
      @listed[at] is some(next) and own.leads_to(next, offers, offers[at], timing)
    } else {
      @listed[at] is none
    }
  }

  claim @leads.size == (old @leads).size
  claim every at, lead in old @leads {
    loan = (old self).loan(@overall.drift, offers, timing)
    @leads[at] == lead?.after(offers[at], loan, timing.drift_limit)
  }

  has_lender = @overall.has_lender(offers, timing)
  evidence = @evidence(offers, timing)
  @overall.follow(offers, none, timing)
  for at, edit pool in @listed {
    if edit pool is some(own) { own.follow(offers, offers[at], timing) }
  }

  loan = if has_lender { some(Loan { step: @overall.drift, evidence }) } else { none }
  for at, edit lead in @leads {
    if edit lead is some(own) { own = own.after(offers[at], loan, timing.drift_limit) }
  }
}

// The shared pool's evidence is slow to gather, so it's none unless somebody lends and some channel
// has a lead.
pub fn Pools.evidence(self, offers: [Offer], timing: Timing) -> Evidence? {
  proved require @fit(offers.size)

  has_lead = @leads.any(lead => lead?.is_zero() == false)
  if has_lead and @overall.has_lender(offers, timing) {
    @overall.evidence(offers, timing)
  } else {
    none
  }
}

// Takes in a sample's re-zeroings.
pub fn Pools.end_sample(edit self, endings: [Ending]) {
  proved require @fit(endings.size)
  claim (old @overall).ends_as(@overall, endings, false)
  claim @listed.size == @leads.size == endings.size
  claim every at, pool in old @listed {
    if pool is some(own) {
      @listed[at] is some(next) and own.ends_as(next, endings, endings[at].reset is not none)
    } else {
      @listed[at] is none
    }
  }

  claim every at, lead in old @leads {
    @leads[at]
      == if lead is not none and endings[at].reset is some(reset) {
        some(Lead(reset.zero))
      } else {
        lead
      }
  }

  @overall.end_sample(endings, false)
  for at, edit pool in @listed {
    if edit pool is some(own) { own.end_sample(endings, endings[at].reset is not none) }
  }

  for at, edit lead in @leads {
    if lead is not none and endings[at].reset is some(reset) { lead = Lead(reset.zero) }
  }
}

// Takes in a re-zeroing that the caller asked for. `places` are those of the channel.
pub fn Pools.tare(edit self, channel: Size, places: [Place], reset: Reset) {
  proved require channel < @listed.size and @listed.size == @leads.size == @overall.levels.size
  proved require every at, level in @overall.levels { level.channel == at }
  proved require every place: Place { places.has(place) == (@channel_at(place) == channel) }
  claim (old @overall).tares_as(@overall, channel, reset, false)
  claim @listed.size == (old @listed).size and @leads.size == (old @leads).size
  claim every at, pool in old @listed {
    if pool is some(own) {
      @listed[at] is some(next) and own.tares_as(next, channel, reset, at == channel)
    } else {
      @listed[at] is none
    }
  }

  claim every at, lead in old @leads {
    @leads[at]
      == if lead is not none and at == channel and reset.is_first {
        some(Lead(reset.zero))
      } else {
        lead
      }
  }

  @overall.levels[channel] = @overall.levels[channel].after_reset(reset)
  for done, Place { borrower, at } in places {
    invariant every owner, pool in old @listed {
      if pool is some(own) {
        @listed[owner] is some(next)
          and next == Pool { ..own, levels: next.levels }
          and next.levels.size == own.levels.size
          and every index, level in own.levels {
            next.levels[index]
              == if places[..done].has(Place { borrower: owner, at: index }) {
                level.after_reset(reset)
              } else {
                level
              }
          }
      } else {
        @listed[owner] is none
      }
    }

    if edit @listed[borrower] is some(pool) { pool.levels[at] = pool.levels[at].after_reset(reset) }
  }

  if edit @listed[channel] is some(own) {
    own.ledger = own.ledger.map(last => Frozen.of(last.after_tare()))
  }

  if reset.is_first and @leads[channel] is not none { @leads[channel] = Lead(reset.zero) }
}

// Where a channel comes on a borrower's list.
pub data Place { borrower: Size, at: Size }

// Finds each channel's places, so that a tare needn't search every list.
pub fn find_places(sensors: [Sensor]) -> List<List<Place>> {
  proved require neighbors_exist(sensors)
  claim are_places(result, sensors)

  var places = List.filled(sensors.size, List<Place>())
  for borrower, sensor in sensors {
    invariant are_places_before(places, sensors, borrower, 0)

    :only(listed) = sensor.neighbors else continue
    for at, channel in listed {
      invariant are_places_before(places, sensors, borrower, at)

      places[channel].push(Place { borrower, at })
    }
  }

  places
}

// Returns a drift for every channel, once the pools have taken these offers.
pub fn Pools.drifts(self, offers: [Offer]) -> List<Parts> {
  proved require offers.size == @listed.size == @leads.size
  claim result.size == offers.size

  List.filled_by(offers.size, at => offers[at].rest?.drift else @borrowed(at))
}

// What a channel was lent in the latest sample.
pub fn Pools.borrowed(self, channel: Size) -> Parts {
  proved require channel < @listed.size == @leads.size

  @leads[channel]?.drift else @listed[channel]?.drift else @overall.drift
}

// What the shared pool lends in a sample, if its lenders' average step is this.
pub spec fn Pools.loan(self, step: Parts, offers: [Offer], timing: Timing) -> Loan? {
  if not (@fit(offers.size) and @overall.has_lender(offers, timing)) { return none }
  Loan { step, evidence: @evidence(offers, timing) }
}

pub spec fn are_places(places: [List<Place>], sensors: [Sensor]) -> Bool {
  are_places_before(places, sensors, sensors.size, 0)
}

// Whether each channel has just those of its places that come before this one.
spec fn are_places_before(
  places: [List<Place>],
  sensors: [Sensor],
  borrower: Int,
  at: Int,
) -> Bool {
  places.size == sensors.size and every channel, own in places {
    every place: Place {
      is_before = place.borrower < borrower or (place.borrower == borrower and place.at < at)
      own.has(place) == (is_before and listed_at(sensors, place) == channel)
    }
  }
}

spec fn listed_at(sensors: [Sensor], place: Place) -> Int? {
  :only(listed) = (try sensors.get(place.borrower)).neighbors else return none
  listed.get(place.at)
}

spec fn Pools.channel_at(self, place: Place) -> Int? {
  pool = try (@listed.get(place.borrower) else none)
  (try pool.levels.get(place.at)).channel
}

// It has an empty level for each of the channel's neighbors.
pub spec fn Pools.pool_of(self, channel: Int) -> Pool {
  (@listed.get(channel) else none) else @overall
}

// It's always zero for a channel that lists its neighbors.
pub spec fn Pools.lead_of(self, channel: Int) -> Lead {
  (@leads.get(channel) else none) else Lead {}
}

pub spec fn Pools.fit(self, channel_count: Int) -> Bool {
  @listed.size == @leads.size == channel_count
    and (every level in @overall.levels { level.channel < channel_count })
    and every pool in @listed {
      if pool is some(own) {
        every level in own.levels { level.channel < channel_count }
      }
    }
}

// Whether each channel's pool holds just its neighbors, and has its ratio unless that's 1 for 1.
pub spec fn Pools.suit(self, sensors: [Sensor]) -> Bool {
  @listed.size == @leads.size == @overall.levels.size == sensors.size
    and @overall.ledger is none
    and (every at, level in @overall.levels { level.channel == at })
    and every at, pool in @listed {
      match sensors[at].neighbors {
        :everyone => pool is none and @leads[at] is not none
        :only(listed) => @leads[at] is none
          and pool is some(own)
          and own.has_channels(listed)
          and own.ledger?.ratio == uneven_ratio(sensors[at])
      }
    }
}

// It's none for a sensor that borrows count for count.
pub spec fn uneven_ratio(sensor: Sensor) -> DriftRatio? {
  ratio = sensor.drift_ratio
  if sensor.neighbors is :only(_) and ratio.counts != ratio.per_counts { ratio } else { none }
}

pub spec fn neighbors_exist(sensors: [Sensor]) -> Bool {
  every sensor in sensors {
    if sensor.neighbors is :only(listed) {
      every channel in listed { 0 <= channel < sensors.size }
    }
  }
}

pub spec fn is_neighbor(sensor: Sensor, other: Int) -> Bool {
  match sensor.neighbors {
    :everyone => true
    :only(listed) => any channel in listed { channel == other }
  }
}

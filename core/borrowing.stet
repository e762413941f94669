// Works out the drift of a channel that can't see its own, from that of its resting neighbors.

import ./drift { Parts }
import ./lead { Lead }
import ./pool { Ending, Lenders, Offer, Pool, Reset }
import ./ratio { DriftRatio, ledger_for }
import ./settings { Sensor, Timing }

// A channel that lists its neighbors has a pool of its own. Those that borrow from everyone share
// one, so that a sample's cost doesn't grow with the square of its size, and each has a lead.
pub data Pools { overall: Pool, listed: List<Pool?>, leads: List<Lead?> }

pub fn Pools.new(sensors: [Sensor]) -> Pools {
  proved require neighbors_exist(sensors)
  claim result.suit(sensors)

  Pools {
    overall: Pool(List.filled_by(sensors.size, channel => channel)),
    listed: sensors.map(sensor => if sensor.neighbors is :only(listed) {
      some(Pool(listed, ledger_for(sensor.drift_ratio)))
    } else {
      none
    }),
    leads: sensors.map(sensor => if sensor.neighbors is :everyone { some(Lead {}) } else { none }),
  }
}

// Takes one sample's offers.
pub fn Pools.follow(edit self, offers: [Offer], timing: Timing) {
  proved require @fit(offers.size)
  claim (old @overall).leads_to(@overall, offers, none, timing)
  claim @listed.size == (old @listed).size
  claim every at, pool in old @listed {
    if pool is some(own) {
      @listed[at] is some(next) and own.leads_to(next, offers, offers[at], timing)
    } else {
      @listed[at] is none
    }
  }

  lenders = @lenders(offers, timing)
  @overall.follow(offers, none, timing)
  for at, edit pool in @listed {
    if edit pool is some(own) { own.follow(offers, offers[at], timing) }
  }

  step = @overall.drift
  for at, edit lead in @leads {
    if edit lead is some(own) {
      own = own.after(offers[at], step, lenders, timing.drift_limit)
    }
  }
}

// The shared pool's lenders. Their gaps are slow to average, and a lead that's level doesn't need
// them.
fn Pools.lenders(self, offers: [Offer], timing: Timing) -> Lenders? {
  proved require @fit(offers.size)

  if not @overall.has_lender(offers, timing) { return none }
  if @leads.all(lead => lead?.is_level() else true) { return Lenders {} }
  @overall.lenders(offers, timing)
}

// Takes in a sample's re-zeroings.
pub fn Pools.end_sample(edit self, endings: [Ending]) {
  proved require @fit(endings.size)

  @overall.end_sample(endings, false)
  for at, edit pool in @listed {
    if edit pool is some(own) { own.end_sample(endings, endings[at].reset is not none) }
  }

  for at, edit lead in @leads {
    if lead is not none and endings[at].reset is some(reset) { lead = Lead(reset.zero) }
  }
}

// Takes in a re-zeroing that the caller asked for. `places` are those of the channel.
pub fn Pools.tare(edit self, channel: Size, places: [Place], reset: Reset) {
  @overall.shadows[channel] = @overall.shadows[channel].after_reset(reset)
  for Place { borrower, at } in places {
    if edit @listed[borrower] is some(pool) {
      pool.shadows[at] = pool.shadows[at].after_reset(reset)
    }
  }

  if edit @listed[channel] is some(own) {
    own.ledger = own.ledger.map(last => Frozen.of(last.after_tare()))
  }

  if reset.is_first and @leads[channel] is not none { @leads[channel] = Lead(reset.zero) }
}

// Where a channel comes on a borrower's list.
pub data Place { borrower: Size, at: Size }

// Finds each channel's places, so that a tare needn't search every list.
pub fn find_places(sensors: [Sensor]) -> List<List<Place>> {
  proved require neighbors_exist(sensors)

  var places = List.filled(sensors.size, List<Place>())
  for borrower, sensor in sensors {
    :only(listed) = sensor.neighbors else continue
    for at, channel in listed { places[channel].push(Place { borrower, at }) }
  }

  places
}

// Returns a drift for every channel, once the pools have taken these offers.
pub fn Pools.drifts(self, offers: [Offer]) -> List<Parts> {
  proved require offers.size == @listed.size == @leads.size

  List.filled_by(offers.size, at => offers[at].rest?.drift else @borrowed(at))
}

// What a channel was lent in the latest sample.
pub fn Pools.borrowed(self, channel: Size) -> Parts {
  proved require channel < @listed.size == @leads.size

  @leads[channel]?.drift else @listed[channel]?.drift else @overall.drift
}

pub spec fn Pools.fit(self, channel_count: Int) -> Bool {
  @listed.size == @leads.size == channel_count
    and (every shadow in @overall.shadows { shadow.channel < channel_count })
    and every pool in @listed {
      if pool is some(own) {
        every shadow in own.shadows { shadow.channel < channel_count }
      }
    }
}

// Whether each channel's pool holds just its neighbors, and has its ratio unless that's 1 for 1.
pub spec fn Pools.suit(self, sensors: [Sensor]) -> Bool {
  @listed.size == @leads.size == @overall.shadows.size == sensors.size
    and @overall.ledger is none
    and (every at, shadow in @overall.shadows { shadow.channel == at })
    and every at, pool in @listed {
      match sensors[at].neighbors {
        :everyone => pool is none and @leads[at] is not none
        :only(listed) => @leads[at] is none
          and pool is some(own)
          and own.has_channels(listed)
          and own.ledger?.ratio == uneven_ratio(sensors[at])
      }
    }
}

// It's none for a sensor that borrows count for count.
pub spec fn uneven_ratio(sensor: Sensor) -> DriftRatio? {
  ratio = sensor.drift_ratio
  if sensor.neighbors is :only(_) and ratio.counts != ratio.per_counts { ratio } else { none }
}

pub spec fn neighbors_exist(sensors: [Sensor]) -> Bool {
  every sensor in sensors {
    if sensor.neighbors is :only(listed) {
      every channel in listed { 0 <= channel < sensors.size }
    }
  }
}

pub spec fn is_neighbor(sensor: Sensor, other: Int) -> Bool {
  match sensor.neighbors {
    :everyone => true
    :only(listed) => any channel in listed { channel == other }
  }
}

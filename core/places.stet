// Finds a channel on other channels' lists, so that its re-zeroing needn't search them all.

import ./borrower { Borrower }

// Where a channel comes on a borrower's list.
pub data Place { borrower: Size, at: Size }

// Returns each channel's places.
pub fn find_places(borrowers: [Borrower]) -> List<List<Place>> {
  proved require every borrower in borrowers { borrower.fits(borrowers.size) }
  claim are_places(result, borrowers)

  var places = List.filled(borrowers.size, List<Place>())
  for borrower, way in borrowers {
    pool = way.own_pool() else continue
    for at, level in pool.levels {
      invariant are_places_before(places, borrowers, borrower, at)

      places[level.channel].push(Place { borrower, at })
    }
  }

  places
}

pub spec fn are_places(places: [List<Place>], borrowers: [Borrower]) -> Bool {
  are_places_before(places, borrowers, borrowers.size, 0)
}

// Whether each channel has just those of its places that come before this one.
spec fn are_places_before(
  places: [List<Place>],
  borrowers: [Borrower],
  borrower: Int,
  at: Int,
) -> Bool {
  places.size == borrowers.size and every channel, own in places {
    every place: Place {
      is_before = place.borrower < borrower or (place.borrower == borrower and place.at < at)
      own.has(place) == (is_before and channel_at(borrowers, place) == channel)
    }
  }
}

pub spec fn channel_at(borrowers: [Borrower], place: Place) -> Int? {
  pool = try (try borrowers.get(place.borrower)).own_pool()
  (try pool.levels.get(place.at)).channel
}

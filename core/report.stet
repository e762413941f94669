// What a tracker tells its caller. Channels are numbered from 0, in the order of their sensors.

import ./activity { Activity }
import ./units { Reading }

// One channel's state, once a sample has been taken into account.
pub data Measurement {
  raw: Reading,
  baseline: Reading,
  corrected: Int,
  activity: Activity,
  // Whether a mark covered this sample.
  is_in_use: Bool = false,
}

pub data Change { channel: Size, from: Activity, to: Activity }

// Why a baseline was replaced.
pub type Reason =
  // The channel had no baseline yet.
  | first_reading
  // It was stuck, and its readings held steady.
  | stuck
  // Its readings stayed on the side of the baseline that no activity explains, so something must
  // have been present when it was zeroed.
  | wrong_side
  // The caller asked for it.
  | requested

// `from` is none if the channel had no baseline yet.
pub data Rezeroing { channel: Size, from: Reading?, to: Reading, reason: Reason }

// What came of one sample. Each list is in the order of the channels.
pub data Report {
  measurements: List<Measurement>,
  changes: List<Change>,
  rezeroings: List<Rezeroing>,
  // The channels whose marks counted this sample as their last.
  ran_out: List<Size> = [],
}

// What came of a requested re-zeroing. It has a change if the channel wasn't already resting.
pub data Tare { rezeroing: Rezeroing, change: Change? }

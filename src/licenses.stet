// What a contract allows.

pub module

import ./calendar { Period }
import ./names { Name }

pub data License { id: Name, series: Name, episodes: List<Name>, terms: Terms }

// These apply to each episode separately.
pub data Terms {
  period: Period,
  channels: List<Name>,
  runs: Size,
  free_repeats: FreeRepeats = no_repeats,
  simulcast: Simulcast = :per_channel,
  simulcast_within: Duration = default_simulcast_within,
  resume_within: Duration = default_resume_within,
  streaming: Streaming? = none,
}

// Each run may be repeated `count` times, starting at most `window` after the run started.
pub data FreeRepeats { count: Size, window: Duration }

pub const no_repeats: FreeRepeats = FreeRepeats { count: 0, window: 0s }

// Whether simultaneous channels share one run, or each count by themselves.
pub type Simulcast = one_run | per_channel

// Channels that carry the same program rarely start it on the same second.
pub const default_simulcast_within = 5m

// How long a break may last before the rest of the program is an airing of its own.
pub const default_resume_within = 3h

// An airing that opens a window may be streamed from its start, for this many days. The hours for
// taking it down follow those, as elapsed time. Neither goes past the license's end.
pub data Streaming { days: Size, opened_by: Opener = :each_airing, take_down_hours: Size = 0 }

// Only `each_airing` lets a free repeat open a streaming window.
pub type Opener = each_airing | each_run | first_run

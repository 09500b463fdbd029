// Finds when each interrupted program is next on its channel. That has to be known ahead, since
// another channel may start along with the rest of the program, and a moment sooner.
import ./calendar { Period }
import ./names { EpisodeKey }
import ./transmissions { Transmission }

// `rest` is when the episode is next on that channel, which may be too late to resume it.
pub data Break { cut: Transmission, rest: Period }

pub spec fn slot_of(sent: Transmission) -> (EpisodeKey, Text) {
  ((sent.episode.series.key, sent.episode.name.key), sent.channel.key)
}

pub spec fn is_same_slot(a: Transmission, b: Transmission) -> Bool { slot_of(a) == slot_of(b) }

pub spec fn comes_after(cut: Transmission, later: Transmission) -> Bool {
  is_same_slot(cut, later) and cut.on_air.start < later.on_air.start
}

// The part was cut off, and `rest` is the first time after it that the log has it on its channel.
pub spec fn is_rest_of(cut: Transmission, rest: Period, log: [Transmission]) -> Bool {
  cut.is_interrupted
    and (any later in log { comes_after(cut, later) and later.on_air == rest })
    and every later in log {
      not comes_after(cut, later) or rest.start <= later.on_air.start
    }
}

// Returns the rest of each transmission, or none if it wasn't cut off or nothing follows it.
pub fn find_rests(ordered: [Transmission]) -> List<Period?> {
  proved require every i in 0..ordered.size {
    every j in 0..i {
      not is_same_slot(ordered[j], ordered[i]) or comes_after(ordered[j], ordered[i])
    }
  }

  claim result.size == ordered.size
  claim every i, cut in ordered {
    every rest: Period { (result[i] == rest) == is_rest_of(cut, rest, ordered) }
  }

  var rests = List<Period?>.filled(ordered.size, none), waiting = Map<(EpisodeKey, Text), Int>()
  for at, next in ordered {
    invariant every slot, i in waiting {
      0 <= i < at and slot_of(ordered[i]) == slot and ordered[i].is_interrupted and rests[i] is none
    }

    invariant every i, cut in ordered {
      match rests[i] {
        some(rest) => i < at and is_rest_of(cut, rest, ordered)
        none => i >= at
          or not cut.is_interrupted
          or (waiting.get(slot_of(cut)) == i
            and every j in i + 1..at { not is_same_slot(cut, ordered[j]) })
      }
    }

    key = (next.episode.key(), next.channel.key)
    if waiting.swap_remove(key) is some(cut) { rests[cut] = next.on_air }
    if next.is_interrupted { waiting[key] = at }
  }

  rests
}

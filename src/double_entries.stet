// What counts as having been entered twice, in the contracts or in a log.

pub module

import ./breaks { slot_of }
import ./calendar
import ./licenses { License }
import ./names { Episode, EpisodeKey, Name }
import ./transmissions { Transmission }

// Something that was probably entered twice. Counting both would give a wrong number of runs.
pub type Conflict =
  | listed_twice(license: Name, episode: Episode)
  | overlap(Transmission, Transmission)

Conflict is Shown {
  fn text(self) -> Text {
    match self {
      :listed_twice(license, episode) =>
        "license {license} has {episode.series} episode {episode.name} twice"
      :overlap(earlier, later) =>
        "{earlier.reference} and {later.reference} both have {later.episode.series} episode "
          + "{later.episode.name} on {later.channel} at {calendar.format_time(later.on_air.start)}"
    }
  }
}

// Some license has an episode twice, in one entry or in two that have the same id.
pub spec fn has_double_listing(licenses: [License]) -> Bool {
  any i, license in licenses {
    not license.episodes.all_distinct(episode => episode.key)
      or any j in 0..i { share_listing(licenses[j], license) }
  }
}

pub spec fn share_listing(a: License, b: License) -> Bool {
  a.id.key == b.id.key and a.series.key == b.series.key and any episode in a.episodes {
    any other in b.episodes { other.key == episode.key }
  }
}

// Some channel has an episode twice at once.
pub spec fn has_overlap(transmissions: [Transmission]) -> Bool {
  any i, sent in transmissions {
    any j in 0..i { overlaps(transmissions[j], sent) }
  }
}

pub spec fn overlaps(a: Transmission, b: Transmission) -> Bool {
  a.episode.series.key == b.episode.series.key
    and a.episode.name.key == b.episode.name.key
    and a.channel.key == b.channel.key
    and a.on_air.start < b.on_air.end
    and b.on_air.start < a.on_air.end
}

// A channel can't show an episode twice at once.
internal fn refuse_overlaps(ordered: [Transmission]) {
  proved require every i in 0..ordered.size {
    every j in 0..i { ordered[j].on_air.start <= ordered[i].on_air.start }
  }

  claim fails == has_overlap(ordered)

  var latest = Map<(EpisodeKey, Text), Int>()
  for at, next in ordered {
    // Nothing has overlapped so far, so a channel's latest transmission is also its last to end.
    invariant not has_overlap(ordered[..at])
    invariant every slot, index in latest { 0 <= index < at and slot_of(ordered[index]) == slot }
    invariant every sent in ordered[..at] {
      latest.get(slot_of(sent)) is some(index) and sent.on_air.end <= ordered[index].on_air.end
    }

    key = (next.episode.key(), next.channel.key)
    if latest.get(key) is some(before) and next.on_air.start < ordered[before].on_air.end {
      fail Conflict.overlap(ordered[before], next)
    }

    latest[key] = at
  }
}

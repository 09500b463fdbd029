// What a break in a program is, whether its rest comes in time, and how that rest is found.
//
// A rest has to be looked up ahead of the row that's being counted, for two reasons. Another
// channel may start along with the rest, and a moment sooner. And a channel is still on during a
// break from which it resumes, which holds its run's free repeats back.

pub module

import ./calendar { Period }
import ./licenses { Terms }
import ./names { EpisodeKey, Name }
import ./transmissions { Transmission }

// `rest` is when the episode is next on that channel, which may be too late to resume it.
pub data Break { cut: Transmission, rest: Period }

// The part was cut off, and `rest` starts within the contract's limit after it.
pub spec fn is_in_time(cut: Transmission, rest: Period, terms: Terms) -> Bool {
  cut.is_interrupted and 0s <= rest.start - cut.on_air.end <= terms.resume_within
}

// `later` is on the part's channel, and comes in time.
pub spec fn is_resumable_by(cut: Transmission, later: Transmission, terms: Terms) -> Bool {
  cut.channel.key == later.channel.key and is_in_time(cut, later.on_air, terms)
}

// The rest comes in time, and ends within the license's dates.
pub spec fn Break.is_resumable(self, terms: Terms) -> Bool {
  is_in_time(@cut, @rest, terms) and @rest.end <= terms.period.end
}

pub fn comes_in_time(cut: Transmission, rest: Period, terms: Terms) -> Bool {
  claim result == is_in_time(cut, rest, terms)

  cut.is_interrupted and 0s <= rest.start - cut.on_air.end <= terms.resume_within
}

pub fn Break.resumes(self, terms: Terms) -> Bool {
  claim result == @is_resumable(terms)

  comes_in_time(@cut, @rest, terms) and @rest.end <= terms.period.end
}

// A break keeps its channel on until the rest starts. From then on the rest does, if it was joined.
pub fn Break.lasts_until(self, moment: Moment, terms: Terms) -> Bool {
  moment <= @rest.start and @resumes(terms)
}

// This row is the break's rest, and comes in time.
pub fn Break.waits_for(self, row: Transmission, terms: Terms) -> Bool {
  @rest == row.on_air and @cut.channel.is_same(row.channel) and comes_in_time(@cut, @rest, terms)
}

// A log in order of time, with the position of the next row that has each one's episode and
// channel.
pub type Lookahead { pub readonly log: [Transmission], links: List<Int?> }
  claim are_in_order(@log)
  claim @links.size == @log.size
  claim every i in 0..@log.size { is_link(@log, i, @links[i]) }

pub spec fn slot_of(sent: Transmission) -> (EpisodeKey, Text) {
  ((sent.episode.series.key, sent.episode.name.key), sent.channel.key)
}

pub spec fn is_same_slot(a: Transmission, b: Transmission) -> Bool { slot_of(a) == slot_of(b) }

pub spec fn comes_after(cut: Transmission, later: Transmission) -> Bool {
  is_same_slot(cut, later) and cut.on_air.start < later.on_air.start
}

pub spec fn may_follow(cut: Transmission, later: Transmission, license: Name) -> Bool {
  comes_after(cut, later) and not later.names_other_than(license)
}

pub spec fn Break.skips(self, passed: Transmission, license: Name) -> Bool {
  may_follow(@cut, passed, license) and passed.on_air.start < @rest.start
}

// `next` is the first time after `sent` that the log has it on its channel, leaving out the rows
// that name another license.
pub spec fn is_next_under(
  sent: Transmission,
  next: Period,
  license: Name,
  log: [Transmission],
) -> Bool {
  (any later in log { may_follow(sent, later, license) and later.on_air == next })
    and every later in log {
      not may_follow(sent, later, license) or next.start <= later.on_air.start
    }
}

pub spec fn are_in_order(log: [Transmission]) -> Bool {
  every i in 0..log.size {
    every j in 0..i {
      log[j].on_air.start <= log[i].on_air.start
        and (not is_same_slot(log[j], log[i]) or log[j].on_air.end <= log[i].on_air.start)
    }
  }
}

spec fn is_link(log: [Transmission], from: Int, to: Int?) -> Bool {
  0 <= from < log.size
    and (to is none
      or (to is some(at) and from < at < log.size and is_same_slot(log[from], log[at])))
    and every between in from + 1..(to else log.size) { not is_same_slot(log[from], log[between]) }
}

pub fn Lookahead.new(log: [Transmission]) -> Lookahead {
  proved require are_in_order(log)
  claim result.log == log

  var links = List<Int?>.filled(log.size, none), latest = Map<(EpisodeKey, Text), Int>()
  for at, next in log {
    invariant every slot, i in latest {
      0 <= i < at and slot_of(log[i]) == slot and links[i] is none
    }

    invariant every i, sent in log {
      match links[i] {
        some(_) => i < at and is_link(log, i, links[i])
        none => i >= at
          or (latest.get(slot_of(sent)) == i
            and every j in i + 1..at { not is_same_slot(sent, log[j]) })
      }
    }

    key = (next.episode.key(), next.channel.key)
    if latest.get(key) is some(before) { links[before] = at }
    latest[key] = at
  }

  Lookahead { log, links }
}

// Returns when the row at `from` is next followed on its channel by one that the license may have.
pub fn Lookahead.next_under(self, from: Int, license: Name) -> Period? {
  proved require 0 <= from < @log.size
  claim every next: Period {
    (result == next) == is_next_under(@log[from], next, license, @log)
  }

  claim (result is none) == every later in @log { not may_follow(@log[from], later, license) }

  var at = from
  loop {
    invariant from <= at < @log.size and is_same_slot(@log[from], @log[at])
    invariant every passed in from + 1..=at { not may_follow(@log[from], @log[passed], license) }

    at = try @links[at]
    if @log[at].may_use(license) { return @log[at].on_air }
  }
}

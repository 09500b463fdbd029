// Joins the transmissions that a contract counts as one: the parts of an interrupted program, and
// the channels of a simulcast.

pub module

import ./breaks { Break, comes_in_time, is_resumable_by }
import ./calendar { Period }
import ./licenses { Terms }
import ./transmissions { Role, Transmission }

// The transmissions are in the order that they were added. A break is added with the part that was
// cut off, so its rest may not be here yet.
pub type Airing { pub readonly transmissions: List<Transmission>, pub readonly breaks: List<Break> }
  where transmissions.size > 0
  claim every each in @breaks { @transmissions.has(each.cut) }

pub fn Airing.new(take first: Transmission, rest: Period? = none) -> Airing {
  Airing { breaks: break_after(first, rest), transmissions: [first] }
}

pub fn Airing.first(self) -> read Transmission { @transmissions[0] }

pub spec fn Airing.copies_of(self, wanted: Transmission) -> Int { @transmissions.count_of(wanted) }

// Each later transmission either picks up an interrupted one on its own channel, or went out along
// with the first or with a resumed part, under a contract that counts those as one.
pub spec fn Airing.follows(self, terms: Terms) -> Bool {
  every i in 1..@transmissions.size {
    spec later = @transmissions[i]
    spec first = @transmissions[0]
    spec is_resumed = any j in 0..i { is_resumable_by(@transmissions[j], later, terms) }
    spec is_simulcast = terms.simulcast is :one_run
      and later.channel.key != first.channel.key
      and (@is_with_first(later, terms) or @is_with_rest(later, terms))
    is_resumed or is_simulcast
  }
}

// Where each channel counts by itself, a second channel never rides along for free.
pub spec fn Airing.counts_channels(self, terms: Terms) -> Bool {
  terms.simulcast is :one_run
    or every sent in @transmissions { sent.channel.key == @transmissions[0].channel.key }
}

// The latest part on this channel was cut off, and the break since then is short enough.
pub spec fn Airing.can_resume(self, next: Transmission, terms: Terms) -> Bool {
  any i, part in @transmissions {
    is_resumable_by(part, next, terms) and every j in i + 1..@transmissions.size {
      @transmissions[j].channel.key != next.channel.key
    }
  }
}

// One of its channels has started and is still on, if only in a break from which it resumes.
pub spec fn Airing.is_under_way(self, moment: Moment, terms: Terms) -> Bool {
  (any sent in @transmissions { sent.on_air.start < moment < sent.on_air.end })
    or any each in @breaks {
      each.is_resumable(terms) and each.cut.on_air.start < moment <= each.rest.start
    }
}

// The channel that began it has ended each of its parts, and has none still to resume.
pub spec fn Airing.has_finished(self, moment: Moment, terms: Terms) -> Bool {
  spec channel = @transmissions[0].channel.key
  (every sent in @transmissions { sent.channel.key != channel or sent.on_air.end <= moment })
    and every each in @breaks {
      each.cut.channel.key != channel or not each.is_resumable(terms) or each.rest.start < moment
    }
}

// This starts along with the first transmission, while that or another of the airing's is on.
pub spec fn Airing.is_with_first(self, next: Transmission, terms: Terms) -> Bool {
  spec first = @transmissions[0].on_air
  0s <= next.on_air.start - first.start <= terms.simulcast_within
    and (next.on_air.start < first.end or @is_under_way(next.on_air.start, terms))
}

// This starts along with a part that resumes in time and within the dates, and may be the sooner
// of the two.
pub spec fn Airing.is_with_rest(self, next: Transmission, terms: Terms) -> Bool {
  any each in @breaks {
    each.is_resumable(terms)
      and each.cut.on_air.start < next.on_air.start
      and next.on_air.start - each.rest.start <= terms.simulcast_within
      and each.rest.start - next.on_air.start <= terms.simulcast_within
      and (next.on_air.start < each.rest.end or @is_under_way(next.on_air.start, terms))
  }
}

// The contract counts channels as one, and this is a new channel that goes out along with a part.
pub spec fn Airing.can_simulcast(self, next: Transmission, terms: Terms) -> Bool {
  terms.simulcast is :one_run
    and (@is_with_first(next, terms) or @is_with_rest(next, terms))
    and every sent in @transmissions { sent.channel.key != next.channel.key }
}

pub fn Airing.accepts(self, next: Transmission, role: Role, terms: Terms) -> Bool {
  claim result == match role {
    :resumed => @can_resume(next, terms)
    :simulcast => @can_simulcast(next, terms)
    :free_repeat | :new_run => false
  }

  previous = @transmissions.find_last_where(sent => sent.channel.is_same(next.channel))
  match role {
    :resumed => previous is some(at) and comes_in_time(@transmissions[at], next.on_air, terms)
    :simulcast => previous is none
      and terms.simulcast is :one_run
      and (@starts_with_first(next, terms) or @starts_with_rest(next, terms))
    :free_repeat | :new_run => false
  }
}

pub fn Airing.add(
  edit self,
  take next: Transmission,
  role: Role,
  terms: Terms,
  rest: Period? = none,
) {
  proved require @accepts(next, role, terms)
  claim @transmissions == old @transmissions + [old next]
  claim every each: Break {
    @breaks.has(each) == ((old @breaks).has(each) or (each.cut == old next and rest == each.rest))
  }

  claim if (old self).follows(terms) { @follows(terms) }
  claim if (old self).counts_channels(terms) { @counts_channels(terms) }
  claim every earlier: Transmission {
    if earlier.on_air.start <= (old next).on_air.start {
      (not @can_resume(earlier, terms) or (old self).can_resume(earlier, terms))
        and (not @can_simulcast(earlier, terms) or (old self).can_simulcast(earlier, terms))
    }
  }

  @breaks.append(break_after(next, rest))
  @transmissions.push(next)
}

// `passed` could have resumed a part, but went to another license, so the part now waits for
// `rest`.
pub fn Airing.wait_past(edit self, passed: Transmission, rest: Period, terms: Terms) {
  proved require passed.on_air.start < rest.start and passed.on_air.end <= terms.period.end
  claim @transmissions == old @transmissions
  claim every each: Break {
    @breaks.has(each)
      == ((old @breaks).has(each)
        or (each.rest == rest
          and is_resumable_by(each.cut, passed, terms)
          and (old @breaks).has(Break { cut: each.cut, rest: passed.on_air })))
  }

  claim if (old self).follows(terms) { @follows(terms) }

  // A channel that has started by now, and is along with `rest`, is along with `passed` too.
  claim every earlier: Transmission {
    if earlier.on_air.start <= passed.on_air.start {
      @is_with_rest(earlier, terms) == (old self).is_with_rest(earlier, terms)
    }
  }

  waiting = @breaks.filter(each => each.waits_for(passed, terms))
  @breaks.append(waiting.map(each => Break { cut: each.cut, rest }))
}

// A delayed channel mustn't pass as a free repeat of this airing. Nor must a simultaneous one that
// the contract counts by itself, even if the rest that it goes out with has gone to another
// license.
pub fn Airing.holds_back_repeat(self, next: Transmission, terms: Terms) -> Bool {
  @is_first_channel_on(next.on_air.start, terms)
    or (terms.simulcast is :per_channel and @starts_with_rest(next, terms))
}

// `next` may start a little before the rest does, but only after the part that was cut off started.
fn Airing.starts_with_rest(self, next: Transmission, terms: Terms) -> Bool {
  claim result == @is_with_rest(next, terms)

  @breaks.any(
    each => each.resumes(terms)
      and each.cut.on_air.start < next.on_air.start
      and @is_simultaneous(each.rest, next.on_air.start, terms)
  )
}

fn Airing.is_first_channel_on(self, moment: Moment, terms: Terms) -> Bool {
  claim result == not @has_finished(moment, terms)

  channel = @first().channel
  @transmissions.any(sent => moment < sent.on_air.end and sent.channel.is_same(channel))
    or @breaks.any(each => each.lasts_until(moment, terms) and each.cut.channel.is_same(channel))
}

fn Airing.starts_with_first(self, next: Transmission, terms: Terms) -> Bool {
  first = @first().on_air
  first.start <= next.on_air.start and @is_simultaneous(first, next.on_air.start, terms)
}

// The part may have been cut off already, as long as its channel or another is still on.
fn Airing.is_simultaneous(self, part: Period, start: Moment, terms: Terms) -> Bool {
  (start - part.start).abs() <= terms.simulcast_within
    and (start < part.end
      or @transmissions.any(sent => sent.on_air.start < start < sent.on_air.end)
      or @breaks.any(each => each.cut.on_air.start < start and each.lasts_until(start, terms)))
}

fn break_after(cut: Transmission, rest: Period?) -> List<Break> {
  if rest is some(period) { [Break { cut, rest: period }] } else { [] }
}

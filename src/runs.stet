// A run is one airing that the license pays for, and the free repeats that follow it.

pub module

import ./airings { Airing }
import ./breaks { Break, is_resumable_by }
import ./calendar { Period }
import ./licenses { Terms }
import ./proofs/repeats { Turn }
import ./transmissions { Role, Transmission }

// The first airing is the paid one, and the others are its free repeats.
pub type Run { pub readonly airings: List<Airing> } where airings.size > 0

pub fn Run.new(take first: Transmission, rest: Period? = none) -> Run {
  Run { airings: [Airing(first, rest)] }
}

pub fn Run.first(self) -> read Transmission { @airings[0].first() }

pub spec fn Run.copies_of(self, wanted: Transmission) -> Int {
  @airings.sum(airing => airing.copies_of(wanted))
}

pub spec fn Run.has_break(self, wanted: Break) -> Bool {
  any airing in @airings { airing.breaks.has(wanted) }
}

// Every repeat is measured from the start of the paid airing, and never from another repeat.
pub spec fn Run.keeps_repeat_window(self, terms: Terms) -> Bool {
  spec first = @airings[0].transmissions[0]
  @airings.size - 1 <= terms.free_repeats.count and every i in 1..@airings.size {
    spec start = @airings[i].transmissions[0].on_air.start
    first.on_air.end <= start and start - first.on_air.start <= terms.free_repeats.window
  }
}

// No repeat starts before the last part that the first channel has in the paid airing has ended.
pub spec fn Run.repeats_once_finished(self) -> Bool {
  spec paid = @airings[0].transmissions
  every part in paid {
    part.channel.key != paid[0].channel.key or every i in 1..@airings.size {
      every sent in @airings[i].transmissions { part.on_air.end <= sent.on_air.start }
    }
  }
}

// Where each channel counts by itself, one that starts during the first transmission is no part of
// this run: neither a simulcast, nor a free repeat, nor a resumed part of either.
pub spec fn Run.counts_channels(self, terms: Terms) -> Bool {
  spec first = @airings[0].transmissions[0]
  terms.simulcast is :one_run or every airing in @airings {
    every sent in airing.transmissions {
      sent.channel.key == first.channel.key or sent.on_air.start >= first.on_air.end
    }
  }
}

pub spec fn Run.follows(self, terms: Terms) -> Bool {
  @keeps_repeat_window(terms)
    and @counts_channels(terms)
    and every airing in @airings { airing.follows(terms) and airing.counts_channels(terms) }
}

pub spec fn Run.can_resume(self, next: Transmission, terms: Terms) -> Bool {
  any airing in @airings { airing.can_resume(next, terms) }
}

pub spec fn Run.can_simulcast(self, next: Transmission, terms: Terms) -> Bool {
  any airing in @airings { airing.can_simulcast(next, terms) }
}

// The run has a free repeat left, and this starts within its window, once the first channel has
// finished the paid airing. Where each channel counts by itself, it isn't along with a rest either.
pub spec fn Run.can_repeat(self, next: Transmission, terms: Terms) -> Bool {
  spec first = @airings[0].transmissions[0]
  @airings.size <= terms.free_repeats.count
    and @airings[0].has_finished(next.on_air.start, terms)
    and next.on_air.start - first.on_air.start <= terms.free_repeats.window
    and (terms.simulcast is :one_run or not @airings[0].is_with_rest(next, terms))
}

pub spec fn Run.is_free_for(self, next: Transmission, terms: Terms) -> Bool {
  @can_resume(next, terms) or @can_simulcast(next, terms) or @can_repeat(next, terms)
}

pub fn Run.accepts(self, next: Transmission, role: Role, terms: Terms) -> Bool {
  claim result == match role {
    :resumed => @can_resume(next, terms)
    :simulcast => @can_simulcast(next, terms)
    :free_repeat => @can_repeat(next, terms)
    :new_run => false
  }

  match role {
    :resumed | :simulcast => @airings.any(airing => airing.accepts(next, role, terms))
    :free_repeat => @has_free_repeat_for(next, terms)
    :new_run => false
  }
}

pub fn Run.add(edit self, take next: Transmission, role: Role, terms: Terms, rest: Period? = none) {
  proved require @accepts(next, role, terms)
  claim every wanted: Transmission {
    @copies_of(wanted) == (old self).copies_of(wanted) + if wanted == old next { 1 } else { 0 }
  }

  claim every each: Break {
    @has_break(each) == ((old self).has_break(each) or (each.cut == old next and rest == each.rest))
  }

  claim if role is :resumed or not (old self).can_resume(old next, terms) {
    Turn { next: old next, rest, terms }.joins_run(old self, self)
  }

  claim if (old self).follows(terms) { @follows(terms) }
  claim @airings[0].transmissions[0] == (old @airings)[0].transmissions[0]
  claim @airings.size == old @airings.size + if role is :free_repeat { 1 } else { 0 }
  claim every earlier: Transmission {
    if earlier.on_air.start <= (old next).on_air.start and @is_free_for(earlier, terms) {
      (old self).is_free_for(earlier, terms)
    }
  }

  match @airings.find_where(airing => airing.accepts(next, role, terms)) {
    some(at) => @airings[at].add(next, role, terms, rest)
    none => @airings.push(Airing(next, rest))
  }
}

pub fn Run.wait_past(edit self, passed: Transmission, rest: Period, terms: Terms) {
  proved require passed.on_air.start < rest.start and passed.on_air.end <= terms.period.end
  claim Turn { next: passed, rest, terms }.passes_run(old self, self)
  claim every wanted: Transmission { @copies_of(wanted) == (old self).copies_of(wanted) }
  claim every each: Break {
    @has_break(each)
      == ((old self).has_break(each)
        or (each.rest == rest
          and is_resumable_by(each.cut, passed, terms)
          and (old self).has_break(Break { cut: each.cut, rest: passed.on_air })))
  }

  claim if (old self).follows(terms) { @follows(terms) }
  claim @airings[0].transmissions[0] == (old @airings)[0].transmissions[0]
  claim @airings.size == old @airings.size
  claim every earlier: Transmission {
    if earlier.on_air.start <= passed.on_air.start and @is_free_for(earlier, terms) {
      (old self).is_free_for(earlier, terms)
    }
  }

  for edit airing in @airings { airing.wait_past(passed, rest, terms) }
}

fn Run.has_free_repeat_for(self, next: Transmission, terms: Terms) -> Bool {
  repeats_used = @airings.size - 1
  repeats_used < terms.free_repeats.count
    and next.on_air.start - @first().on_air.start <= terms.free_repeats.window
    and not @airings[0].holds_back_repeat(next, terms)
}

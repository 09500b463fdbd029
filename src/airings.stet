// Joins the transmissions that a contract counts as one: the parts of an interrupted program, and
// the channels of a simulcast.
import ./licenses { Terms }
import ./transmissions { Role, Transmission }

// The transmissions are in the order that they were added.
pub type Airing { pub readonly transmissions: List<Transmission> } where transmissions.size > 0

pub fn Airing.new(take first: Transmission) -> Airing { Airing { transmissions: [first] } }

pub fn Airing.first(self) -> read Transmission { @transmissions[0] }

pub spec fn Airing.copies_of(self, wanted: Transmission) -> Int { @transmissions.count_of(wanted) }

// Each later transmission either picks up an interrupted one on its own channel, or went out along
// with the first under a contract that counts those as one.
pub spec fn Airing.follows(self, terms: Terms) -> Bool {
  every i in 1..@transmissions.size {
    spec later = @transmissions[i]
    spec first = @transmissions[0]
    spec is_resumed = any j in 0..i {
      @transmissions[j].is_interrupted
        and @transmissions[j].channel.key == later.channel.key
        and 0s <= later.on_air.start - @transmissions[j].on_air.end <= terms.resume_within
    }

    spec is_simulcast = terms.simulcast is :one_run
      and later.channel.key != first.channel.key
      and (any j in 0..i { later.on_air.start < @transmissions[j].on_air.end })
      and 0s <= later.on_air.start - first.on_air.start <= terms.simulcast_within
    is_resumed or is_simulcast
  }
}

// Where each channel counts by itself, a second channel never rides along for free.
pub spec fn Airing.counts_channels(self, terms: Terms) -> Bool {
  terms.simulcast is :one_run
    or every sent in @transmissions { sent.channel.key == @transmissions[0].channel.key }
}

// The latest part on this channel was cut off, and the break since then is short enough.
pub spec fn Airing.can_resume(self, next: Transmission, terms: Terms) -> Bool {
  any i, part in @transmissions {
    part.channel.key == next.channel.key
      and part.is_interrupted
      and 0s <= next.on_air.start - part.on_air.end <= terms.resume_within
      and every j in i + 1..@transmissions.size {
        @transmissions[j].channel.key != next.channel.key
      }
  }
}

// The contract counts channels as one, and this is another channel that starts along with the
// first, while that or one that has joined it is on.
pub spec fn Airing.can_simulcast(self, next: Transmission, terms: Terms) -> Bool {
  spec first = @transmissions[0].on_air
  terms.simulcast is :one_run
    and 0s <= next.on_air.start - first.start <= terms.simulcast_within
    and (next.on_air.start < first.end
      or any sent in @transmissions { sent.on_air.start < next.on_air.start < sent.on_air.end })
    and every sent in @transmissions { sent.channel.key != next.channel.key }
}

pub fn Airing.accepts(self, next: Transmission, role: Role, terms: Terms) -> Bool {
  claim result == match role {
    :resumed => @can_resume(next, terms)
    :simulcast => @can_simulcast(next, terms)
    :free_repeat | :new_run => false
  }

  // Where the contract counts channels as one, a channel that starts at the same moment joins in.
  claim if role is :simulcast
      and terms.simulcast is :one_run
      and terms.simulcast_within >= 0s
      and next.on_air.start == @transmissions[0].on_air.start
      and every sent in @transmissions { sent.channel.key != next.channel.key } {
    result
  }

  previous = @transmissions.last_where(sent => sent.channel.is_same(next.channel))
  match role {
    :resumed => previous is some(part) and resumes(part, next, terms)
    :simulcast =>
      previous is none and terms.simulcast is :one_run and @starts_along_with(next, terms)
    :free_repeat | :new_run => false
  }
}

pub fn Airing.add(edit self, take next: Transmission, role: Role, terms: Terms) {
  proved require @accepts(next, role, terms)
  claim @transmissions == old @transmissions + [old next]
  claim if (old self).follows(terms) { @follows(terms) }
  claim if (old self).counts_channels(terms) { @counts_channels(terms) }
  claim every earlier: Transmission {
    if earlier.on_air.start <= (old next).on_air.start {
      (not @can_resume(earlier, terms) or (old self).can_resume(earlier, terms))
        and (not @can_simulcast(earlier, terms) or (old self).can_simulcast(earlier, terms))
    }
  }

  @transmissions.push(next)
}

fn resumes(part: Transmission, next: Transmission, terms: Terms) -> Bool {
  part.is_interrupted and 0s <= next.on_air.start - part.on_air.end <= terms.resume_within
}

// The first channel may have been cut off already, as long as another is still on.
fn Airing.starts_along_with(self, next: Transmission, terms: Terms) -> Bool {
  first = @first().on_air
  start = next.on_air.start
  0s <= start - first.start <= terms.simulcast_within
    and (start < first.end
      or @transmissions.any(sent => sent.on_air.start < start < sent.on_air.end))
}

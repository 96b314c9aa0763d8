// What a repair knows of each channel, so that it can skip the turns that would change nothing.

part of dcs

type Standing = due | settled | stuck

// This is what each standing means. A settled channel stays so, since a repair makes no new flagged
// pair. A stuck one is due another turn once a code changes near it or its partner.
spec fn Directory.has_standing(self, position: Size, standing: Standing) -> Bool {
  require position < @codes.size

  match standing {
    :due => true  // Nothing is known until its next turn.
    :settled => not @is_flagged_with_earlier(@codes, position)
    :stuck => @is_flagged_with_earlier(@codes, position)
      and every code: Code { not @is_free_for(@codes, position, code) }
  }
}

spec fn Directory.has_standings(self, standings: [Standing]) -> Bool {
  standings.size == @codes.size
    and every position, standing in standings { @has_standing(position, standing) }
}

// Each change settles a channel for good, which is why a repair ends.
spec fn unsettled_count(standings: [Standing]) -> Int {
  standings.count(standing => standing is not :settled)
}

// A change of code can remove a neighbor's flag, or free a code for that neighbor and its partner.
fn Directory.reconsider_near(self, changed: Size, edit standings: List<Standing>) {
  proved require standings.size == @codes.size

  claim are_reconsidered(standings, old standings)
  claim every position, standing in standings {
    if @is_near_channel_or_partner(changed, position) { standing is not :stuck }
  }

  site = @index.site_of(changed) else {
    for position in 0..standings.size {
      invariant are_reconsidered(standings, old standings)
      invariant every done in 0..position { standings[done] is not :stuck }

      reconsider(edit standings, position)
    }

    return
  }

  for position in @index.candidates(site, @codes.size) {
    invariant are_reconsidered(standings, old standings)
    invariant every other in _rest.remaining() { other < @codes.size }
    invariant every other in 0..@codes.size {
      if are_neighbors(site, @site(other)) and not _rest.remaining().has(other) {
        standings[other] is not :stuck and standings[@partner(other) else other] is not :stuck
      }
    }

    if not @index.is_neighbor(position, site) { continue }
    reconsider(edit standings, position)
    if @partners.get(position) is some(partner) { reconsider(edit standings, partner) }
  }
}

fn reconsider(edit standings: List<Standing>, position: Size) {
  require position < standings.size

  claim are_reconsidered(standings, old standings) and standings[position] is not :stuck

  if standings[position] is :stuck { standings[position] = :due }
}

// Says whether the only difference is that some stuck channels are now due.
spec fn are_reconsidered(now: [Standing], before: [Standing]) -> Bool {
  now.size == before.size
    and unsettled_count(now) == unsettled_count(before)
    and every position, standing in now {
      standing == before[position] or (standing is :due and before[position] is :stuck)
    }
}

// Says whether the changed channel's site is a neighbor of this channel's, or of its partner's.
spec fn Directory.is_near_channel_or_partner(self, changed: Size, position: Size) -> Bool {
  are_neighbors(@site(changed), @site(position))
    or are_neighbors(@site(changed), @site(@partner(position) else position))
}

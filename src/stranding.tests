import ./samples { Sketch, most_deliverable }
import ./settlement

test "the bottlenecks account for everything that's stranded" (sketch: Sketch, side: Side) {
  round = sketch.round()
  tally = settlement.settle(round).tally
  found = bottlenecks(round, tally, side)
  for who, one in round.participants {
    mentions = found.count(bottleneck => bottleneck.stranded.has(who))
    expect mentions == if one.side == side and tally.stranded[who] > 0 { 1 } else { 0 }
  }

  for bottleneck in found {
    var allowed = 0
    for index, link in round.links {
      (inner, outer) = if side == :seller { (link.from, link.to) } else { (link.to, link.from) }
      crosses = bottleneck.zones.has(inner) and not bottleneck.zones.has(outer)
      expect crosses == bottleneck.full_links.any(full => full.link == index)
      if crosses {
        expect link.limit == tally.loads[index]
        allowed += tally.loads[index]
      }
    }

    excess = (bottleneck.sold - bottleneck.bought) * if side == :seller { 1 } else { -1 }
    expect excess > allowed
    expect bottleneck.stranded.sum(who => tally.stranded[who]) == excess - allowed
  }
}

test "a link is decisive just when a higher limit delivers more" (sketch: Sketch, side: Side) {
  round = sketch.round()
  found = bottlenecks(round, settlement.settle(round).tally, side)
  for index, link in round.links {
    limit = link.limit else continue
    var raised = copy round
    raised.links[index].limit = limit + 1
    expect (most_deliverable(raised) > most_deliverable(round))
      == found.any(one => one.full_links.has(FullLink { link: index, is_decisive: true }))
  }
}

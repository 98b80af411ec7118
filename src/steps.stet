// A round that's shared is paired in counts of steps, so no trade can split one.
import ./round { Link, Participant, Round }
import ./trade { Leg, Trade }
import ./volume { Step }

pub fn to_steps(round: Round, step: Step) -> Round {
  Round {
    zones: round.zones,
    participants: round.participants.map(one => Participant { ..one, volume: one.volume / step }),
    links: round.links.map(link => Link { ..link, limit: link.limit.map(limit => limit / step) }),
  }
}

pub fn to_volumes(trades: [Trade], step: Step) -> List<Trade> {
  trades.map(trade => Trade {
    ..trade,
    volume: trade.volume * step,
    legs: trade.legs.map(leg => Leg { ..leg, volume: leg.volume * step }),
  })
}

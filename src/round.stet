// One round of the exchange: its pooled results, and the river that has to deliver them. Zones,
// participants and links are referred to by their positions in the Round's lists.
import ./rules { is_linked, pooled, zone_total }
import ./volume { Step, Volume }

pub table Side | verb: Str {
  seller       | "sold"
  buyer        | "bought"
}

pub fn Side.opposite(self) -> Side {
  if self == :seller { :buyer } else { :seller }
}

pub const last_priority = 1_000_000_000

// The lowest number is served first.
pub type Priority = Int where 1 <= it <= last_priority

pub data Participant {
  name: Text,
  zone: Size,
  side: Side,
  volume: Volume,
  priority: Priority? = none,
}

// Water may move one way along a link. A limit of none means that any volume may.
pub data Link { from: Size, to: Size, limit: Volume? }

// A round has a step if its stranded volume is to be shared.
pub data Round {
  zones: List<Text>,
  participants: List<Participant>,
  links: List<Link>,
  step: Step? = none,
}

// What all the participants on one side sold or bought.
pub fn Round.total(self, side: Side) -> Int {
  @participants.sum(one => if one.side == side { one.volume } else { 0 })
}

// The same, for each zone.
pub fn Round.zone_totals(self, side: Side) -> List<Int> {
  claim result.size == @zones.size
  claim every zone, total in result { total == zone_total(self, side, zone) }

  var totals = List.filled(@zones.size, 0)
  for at, one in @participants {
    invariant every zone, total in totals {
      total == @participants[..at].sum(done => if done.side == side and done.zone == zone {
        done.volume
      } else {
        0
      })
    }

    prove if one.side == side and one.zone < totals.size {
      totals[one.zone] + one.volume <= pooled(self, side)
    }

    if one.side == side { totals[one.zone] += one.volume }
  }

  totals
}

// Flags each zone that some link names.
pub fn Round.linked_zones(self) -> List<Bool> {
  claim result.size == @zones.size
  claim every zone, flag in result { flag == is_linked(self, zone) }

  var flags = List.filled(@zones.size, false)
  for link in @links {
    flags[link.from] = true
    flags[link.to] = true
  }

  flags
}

// The end of a link that's nearer to one side of a trade, and then the other end.
pub fn Link.ends(self, side: Side) -> (Size, Size) {
  if side == :seller { (@from, @to) } else { (@to, @from) }
}

pub fn Round.link_name(self, link: Link) -> Text { "{@zones[link.from]} > {@zones[link.to]}" }

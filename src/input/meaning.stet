// What the rows of the two files mean, in the terms that claims use. None of this runs.
import ../round { Link, Participant, Priority, Round, Side }
import ../volume { Volume }
import ./cells { key_of }
import ./rows { Row }

// Whether there's a participant for each row, and a row for each participant.
pub spec fn has_results(round: Round, rows: [Row]) -> Bool {
  round.participants.size == rows.size
    and (every row in rows {
      any one in round.participants { is_participant(round, one, row.cells) }
    })
    and (every one in round.participants {
      any row in rows { is_participant(round, one, row.cells) }
    })
}

pub spec fn is_participant(round: Round, one: Participant, cells: [Text]) -> Bool {
  [name, zone, side, amount, priority] = cells else return false
  one.name == name
    and is_zone(round, one.zone, zone)
    and is_side(one.side, side)
    and volume.parse(amount) == one.volume
    and is_priority(one.priority, priority)
    and (round.step is not none or one.priority is none)
}

pub spec fn is_priority(priority: Priority?, cell: Str) -> Bool {
  number = priority else return cell.is_empty()
  volume.parse(cell) is some(read) and read == number * 1_000_000
}

pub spec fn is_side(side: Side, cell: Str) -> Bool {
  word = cell.lower_ascii()
  if side == :seller { word == "sold" or word == "sell" } else { word == "bought" or word == "buy" }
}

// Whether there's a link for each row, and a row for each link.
pub spec fn has_limits(round: Round, rows: [Row]) -> Bool {
  round.links.size == rows.size
    and (every row in rows {
      any link in round.links { is_link(round, link, row.cells) }
    })
    and (every link in round.links {
      any row in rows { is_link(round, link, row.cells) }
    })
}

spec fn is_link(round: Round, link: Link, cells: [Text]) -> Bool {
  [from, to, limit] = cells else return false
  is_zone(round, link.from, from) and is_zone(round, link.to, to) and is_limit(link.limit, limit)
}

pub spec fn is_limit(limit: Volume?, cell: Str) -> Bool {
  if limit is none { cell.equals_no_case_ascii("unlimited") } else { volume.parse(cell) == limit }
}

pub spec fn is_zone(round: Round, zone: Size, cell: Str) -> Bool {
  zone < round.zones.size and is_same_name(round.zones[zone], cell)
}

pub spec fn is_same_name(one: Str, other: Str) -> Bool {
  key_of(one) is not none and key_of(one) == key_of(other)
}

pub spec fn has_no_repeats(round: Round) -> Bool {
  Round { zones, participants, links, .. } = round
  (every j in 0..zones.size {
    every i in 0..j { not is_same_name(zones[i], zones[j]) }
  })
    and (every j in 0..participants.size {
      every i in 0..j { not is_same_name(participants[i].name, participants[j].name) }
    })
    and (every j in 0..links.size {
      every i in 0..j { links[i].from != links[j].from or links[i].to != links[j].to }
    })
}

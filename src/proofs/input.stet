// Why a round has just what the two files' rows say.
part of input

spec fn is_in_order(names: [Name]) -> Bool {
  every j in 0..names.size {
    every i in 0..j { names[i].key < names[j].key }
  }
}

spec fn has_name(names: [Name], name: Name) -> Bool {
  any other in names { other.key == name.key }
}

spec fn keeps_results(round: Round, results: [ResultRow]) -> Bool {
  round.participants.size == results.size and every i, one in round.participants {
    one.name == results[i].participant.text
      and is_zone(round, one.zone, results[i].zone.text)
      and one.side == results[i].side
      and one.volume == results[i].volume
      and one.priority == results[i].priority
  }
}

spec fn keeps_limits(round: Round, limits: [LimitRow]) -> Bool {
  round.links.size == limits.size and every i, link in round.links {
    is_zone(round, link.from, limits[i].from.text)
      and is_zone(round, link.to, limits[i].to.text)
      and link.limit == limits[i].limit
  }
}

proof fn results_carry_over(round: Round, results: [ResultRow], rows: [Row]) {
  require keeps_results(round, results), are_result_rows(results, rows)
  require every row in rows { fits(row.cells, results_layout(round.step).columns) }
  claim has_results(round, rows)

  prove every at, one in round.participants {
    every row in rows {
      if is_result_row(results[at], row.cells) { is_participant(round, one, row.cells) }
    }
  }
}

// How the delays of a table's rows follow from the arrivals that are kept.
part of swapping

proof fn same_arrivals_have_the_same_delays(a: [Echo], b: [Echo]) {
  require is_permutation(arrivals(a), arrivals(b)), is_by_delay(a), is_by_delay(b)
  claim delays_of(a) == delays_of(b)

  permutation_map(arrivals(a), arrivals(b), arrival => arrival.delay)
  prove arrivals(a).map(arrival => arrival.delay) == delays_of(a)
  prove arrivals(b).map(arrival => arrival.delay) == delays_of(b)
  permutation_sorted(delays_of(a), delays_of(b), (x, y) => x < y)
}

proof fn rows_have_the_delays(table: Table, source: Int, rule: Hearing, limit: Limit?) {
  require table.follows(source, rule, limit)
  claim any kept: List<Echo> {
    are_listed(kept, rule, limit) and delays_from(table, source) == delays_of(kept)
  }

  prove every heard: List<Echo> {
    every start: Int {
      if table.lists_at(start, source, heard) { delays_from(table, source) == delays_of(heard) }
    }
  } by {
    listed_rows_have_the_delays(table, start, source, heard)
  }
}

proof fn listed_rows_have_the_delays(table: Table, start: Int, source: Int, heard: [Echo]) {
  require table.lists_at(start, source, heard)
  claim delays_from(table, source) == delays_of(heard)

  end = start + heard.size
  prove table.rows[..start].filter(row => row.source == source).is_empty()
  prove table.rows[end..].filter(row => row.source == source).is_empty()
}

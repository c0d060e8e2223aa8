part of plan

proof fn rows_add_up(rows: [Allotment], demands: [Demand], due: [Int]) {
  require demands.size == rows.size and due.size == rows.size
  require every i, row in rows {
    row.due == due[i]
      and row.available == demands[i].available
      and row.share.units == demands[i].weight
  }

  claim rows.sum(row => max(row.due - row.available, 0)) == unfilled(demands, due)
  claim rows.sum(row => if row.is_short() { 0 } else { row.share.units })
    == covering_weight(demands, due)

  last = rows.size - 1
  if last >= 0 { rows_add_up(rows[..last], demands[..last], due[..last]) }
}

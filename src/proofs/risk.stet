// Lemmas for the claims in risk.stet.
part of risk

proof fn shares_add_up(ring: Ring, rows: [Row]) {
  require every weak, row in rows { row.is_right(ring, weak) }
  claim rows.sum(row => row.risk_share.yes.value())
    == meaning.forbidden_below(ring.rules, bolt_odds(ring.bolts), [], rows.size)

  if not rows.is_empty() { shares_add_up(ring, rows[..rows.size - 1]) }
}

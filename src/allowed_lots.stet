// The trades that one holding allows, whatever the cash and the limits are.
import ./money
import ./portfolio { Holding }
import ./trades { Terms }

// Lots count from what's held now, so they're negative for a sale. A holding may be left alone, or
// traded by at least `least` lots either way, down to `lowest`.
pub type AllowedLots { pub readonly least: Int, pub readonly lowest: Int }
  claim @least >= 1 and (@lowest == 0 or @lowest <= -@least)

pub fn AllowedLots.of(holding: Holding, terms: Terms) -> AllowedLots {
  claim result.is_for(holding, terms)

  least = money.quantity_worth(terms.smallest_trade(), holding.price).ceil_div(holding.lot)
  sellable = holding.quantity / holding.lot
  AllowedLots { least, lowest: if sellable < least { 0 } else { -sellable } }
}

// No allowed trade is too small, or sells more than is held.
pub spec fn AllowedLots.is_for(self, holding: Holding, terms: Terms) -> Bool {
  -@lowest * holding.lot <= holding.quantity and every lots: Int {
    if lots >= @least or -lots >= @least {
      trades.is_large_enough(lots * holding.lot, holding.price, terms)
    }
  }
}

pub spec fn AllowedLots.has(self, lots: Int) -> Bool {
  lots == 0 or lots >= @least or @lowest <= lots <= -@least
}

// Returns false if all the holding's whole lots are worth less than the smallest trade.
pub fn AllowedLots.can_sell(self) -> Bool { @lowest < 0 }

// Returns the highest allowed trade of at most these lots, or the lowest if there's none.
pub fn AllowedLots.at_most(self, lots: Int) -> Int {
  max(if lots.abs() >= @least { lots } else if lots >= 0 { 0 } else { -@least }, @lowest)
}

// Returns the allowed trade that leaves us with the least more than these lots do.
pub fn AllowedLots.next_after(self, lots: Int) -> Int {
  claim if @has(lots) { @has(result) }

  if lots == 0 { @least } else if lots == -@least { 0 } else { lots + 1 }
}

// Returns the allowed trade that's nearest to this many lots, which may be more than an Int holds.
pub inline fn AllowedLots.nearest(self, wanted: F64) -> Int {
  claim @has(result)
  claim if wanted <= 0.0 { result <= 0 }

  size = if wanted.abs() * 2.0 < F64(@least) {
    0
  } else {
    wanted.abs().round().to_int_clamped(@least)
  }

  max(size * (1 - 2 * Int(wanted < 0.0)), @lowest)
}

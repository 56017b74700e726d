// The rules that every blend obeys, whatever its eruptions and their weights.
part of blend

proof fn every_part_counts(parts: [Part], figure: fn(Part) -> Int) {
  require every part in parts { figure(part) >= 0 }

  claim parts.sum(part => part.weight.units * figure(part)) >= 0
  claim (parts.sum(part => part.weight.units * figure(part)) == 0)
    == every part in parts { figure(part) == 0 }
}

proof fn weighing_keeps_order(parts: [Part], less: fn(Part) -> Int, more: fn(Part) -> Int) {
  require every part in parts { less(part) <= more(part) }

  claim parts.sum(part => part.weight.units * less(part))
    <= parts.sum(part => part.weight.units * more(part))
}

// However small an eruption's weight, a place that it may put over a load isn't clear of that load.
pub proof fn is_clear_only_if_every_eruption_is(place: Blend, at: Size) {
  require at < place.tallies.size, not place.parts.is_empty()

  claim (place.tallies[at].status() == :clear)
    == every part in place.parts { part.own.odds.tallies[at].status() == :clear }

  every_part_counts(place.parts, part => part.maybe_over(at))
}

pub proof fn higher_threshold_never_shows_higher_chance(place: Blend, low: Size, high: Size) {
  require low < place.tallies.size, high < place.tallies.size
  require place.tallies[low].threshold <= place.tallies[high].threshold

  claim place.tallies[high].chance() <= place.tallies[low].chance()
  claim place.tallies[high].lowest_chance() <= place.tallies[low].lowest_chance()
  claim place.tallies[high].highest_chance() <= place.tallies[low].highest_chance()

  weighing_keeps_order(place.parts, part => part.surely_over(high), part => part.surely_over(low))
  weighing_keeps_order(place.parts, part => part.over(high), part => part.over(low))
  weighing_keeps_order(place.parts, part => part.maybe_over(high), part => part.maybe_over(low))
  (rarer, commoner) = (place.tallies[high], place.tallies[low])
  odds.percent_keeps_order(rarer.surely_over, commoner.surely_over, rarer.runs)
  odds.percent_keeps_order(rarer.over, commoner.over, rarer.runs)
  odds.percent_keeps_order(rarer.maybe_over, commoner.maybe_over, rarer.runs)
}

proof fn few_parcels_could_double(parts: [Part]) {
  require every part in parts { part.own.total_parcels <= 9 }

  claim total_ceiling(parts) * 9 >= total(parts) * 19

  last = parts.last() else return
  few_parcels_could_double(parts[..parts.size - 1])
  prove last.total_ceiling() * 9 >= last.total() * 19
}

// Blending can't make a firm load out of eruptions that each landed fewer than ten parcels.
pub proof fn few_parcels_never_make_a_firm_load(place: Blend) {
  require any part in place.parts { part.own.worst_parcels > 0 }

  claim if place.parts.all(part => part.own.total_parcels <= 9) { is_mean_uncertain(place.parts) }
  claim if place.parts.all(part => part.own.worst_parcels <= 9) { is_worst_uncertain(place.parts) }

  if place.parts.all(part => part.own.total_parcels <= 9) {
    few_parcels_could_double(place.parts)
    every_part_counts(place.parts, part => part.total())
  }

  prove every part in place.parts {
    if 0 < part.own.worst_parcels <= 9 { 0 < 2 * part.worst() < part.worst_ceiling() }
  }
}

spec fn has_the_same_marks(parts: [Part], others: [Part]) -> Bool {
  is_mean_uncertain(parts) == is_mean_uncertain(others)
    and is_worst_uncertain(parts) == is_worst_uncertain(others)
    and is_any_uncertain(parts, :earliest_arrival_minutes)
      == is_any_uncertain(others, :earliest_arrival_minutes)
}

pub proof fn order_changes_no_chance_or_mark(one: Blend, other: Blend, at: Size) {
  require is_permutation(one.parts, other.parts), at < one.tallies.size, at < other.tallies.size

  claim one.tallies[at].shows_the_same_as(other.tallies[at])
  claim has_the_same_marks(one.parts, other.parts)
}

// Whether these are the same eruptions, with each weight multiplied by `up / down`.
spec fn is_scaled(parts: [Part], scaled: [Part], up: Int, down: Int) -> Bool {
  up > 0 and down > 0 and parts.size == scaled.size and every at, part in parts {
    identical(part.own, scaled[at].own) and part.weight.units * up == scaled[at].weight.units * down
  }
}

proof fn sums_scale(parts: [Part], scaled: [Part], up: Int, down: Int, figure: fn(Part) -> Int) {
  require is_scaled(parts, scaled, up, down)
  require every at, part in parts { figure(part) == figure(scaled[at]) }

  claim parts.sum(part => part.weight.units * figure(part)) * up
    == scaled.sum(part => part.weight.units * figure(part)) * down

  if parts.is_empty() { return }
  last = parts.size - 1
  sums_scale(parts[..last], scaled[..last], up, down, figure)
  prove parts[last].weight.units * figure(parts[last]) * up
    == scaled[last].weight.units * figure(scaled[last]) * down
}

pub proof fn scale_changes_no_chance(one: Blend, other: Blend, up: Int, down: Int, at: Size) {
  require is_scaled(one.parts, other.parts, up, down),
    at < one.tallies.size,
    at < other.tallies.size

  claim one.tallies[at].shows_the_same_as(other.tallies[at])

  sums_scale(one.parts, other.parts, up, down, part => part.own.runs)
  sums_scale(one.parts, other.parts, up, down, part => part.surely_over(at))
  sums_scale(one.parts, other.parts, up, down, part => part.over(at))
  sums_scale(one.parts, other.parts, up, down, part => part.maybe_over(at))
  odds.only_proportions_show(one.tallies[at], other.tallies[at], up, down)
}

proof fn doubling_scales(
  total: Int,
  ceiling: Int,
  scaled_total: Int,
  scaled_ceiling: Int,
  up: Int,
  down: Int,
) {
  require up > 0, down > 0, total * up == scaled_total * down, ceiling * up == scaled_ceiling * down

  claim (total == 0) == (scaled_total == 0)
  claim (ceiling > 2 * total) == (scaled_ceiling > 2 * scaled_total)
}

proof fn worst_load_ignores_weights(parts: [Part], others: [Part]) {
  require parts.size == others.size, every at, part in parts { identical(part.own, others[at].own) }

  claim if is_worst_uncertain(parts) { is_worst_uncertain(others) }

  prove every at, other in others { other.worst() == parts[at].worst() }
}

pub proof fn scale_changes_no_mark(parts: [Part], scaled: [Part], up: Int, down: Int) {
  require is_scaled(parts, scaled, up, down)

  claim has_the_same_marks(parts, scaled)

  sums_scale(parts, scaled, up, down, part => part.total())
  sums_scale(parts, scaled, up, down, part => part.total_ceiling())
  doubling_scales(
    total(parts),
    total_ceiling(parts),
    total(scaled),
    total_ceiling(scaled),
    up,
    down,
  )
  worst_load_ignores_weights(parts, scaled)
  worst_load_ignores_weights(scaled, parts)
}

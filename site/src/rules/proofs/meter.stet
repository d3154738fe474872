part of meter

// No day is in two periods.
pub proof fn periods_are_apart(periods: [Period], span: Span, earlier: Int, later: Int) {
  require are_periods_of(periods, span) and 0 <= earlier <= later < periods.size
  claim earlier == later or periods[earlier].span.last < periods[later].span.first

  if earlier < later { periods_are_apart(periods, span, earlier, later - 1) }
}

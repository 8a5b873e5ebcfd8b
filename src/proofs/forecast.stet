// One customer's forecast, apart from any batch, and why silence can't raise their chance.
part of forecast

spec fn has_pattern(history: History, today: Int) -> Bool {
  0 <= history.purchases - 1 <= max_days
    and 0 <= history.latest - history.first <= max_days
    and 0 <= today - history.latest <= max_days
}

spec fn pattern_for(history: History, today: Int) -> Pattern {
  if not has_pattern(history, today) { return Pattern { repeats: 0, span: 0, silence: 0 } }
  Pattern {
    repeats: history.purchases - 1,
    span: history.latest - history.first,
    silence: today - history.latest,
  }
}

spec fn surprise(pattern: Pattern, model: Rhythm) -> F64 {
  power.raised(
    growth(pattern.span, pattern.silence, model.alpha),
    whole_part(model.r) + pattern.repeats,
    Fraction.of(model.r),
  )
}

spec fn chance(pattern: Pattern, model: Rhythm) -> F64 {
  opaque
  chance_given(surprise(pattern, model), pattern.repeats, model)
}

proof fn growth_is_in_range(span: Days, silence: Days, alpha: Parameter) {
  claim 1.0 <= growth(span, silence, alpha) <= power.max_base
}

// One more day of silence is far more than rounding can hide.
proof fn growth_rises(span: Days, silence: Days, shorter: Days, longer: Days, alpha: Parameter) {
  require shorter <= span, silence < longer
  claim growth(span, silence, alpha) * 1.000_000_1 <= growth(shorter, longer, alpha)

  prove growth(span, longer, alpha) <= growth(shorter, longer, alpha)
  prove growth(span, silence, alpha) * 1.000_000_1 <= growth(span, longer, alpha)
}

proof fn chance_given_falls(low: F64, high: F64, repeats: Days, model: Rhythm) {
  require power.is_rise(low, high)
  claim 0.0 <= chance_given(high, repeats, model) <= chance_given(low, repeats, model) <= 1.0
}

proof fn chance_falls(one: Pattern, other: Pattern, model: Rhythm) {
  claim if other.repeats == one.repeats and other.span <= one.span and other.silence > one.silence {
    0.0 <= chance(other, model) <= chance(one, model) <= 1.0
  }

  if other.repeats == one.repeats and other.span <= one.span and other.silence > one.silence {
    growth_is_in_range(one.span, one.silence, model.alpha)
    growth_is_in_range(other.span, other.silence, model.alpha)
    growth_rises(one.span, one.silence, other.span, other.silence, model.alpha)
    power.never_falls(
      growth(one.span, one.silence, model.alpha),
      growth(other.span, other.silence, model.alpha),
      whole_part(model.r) + one.repeats,
      Fraction.of(model.r),
    )
    chance_given_falls(surprise(one, model), surprise(other, model), one.repeats, model)
    unfold chance(other, model)
  }
}

spec fn visits_for(outlook: Outlook, model: Rhythm) -> F64 {
  final_mean(Term {}, 0, outlook, model)
}

spec fn final_mean(term: Term, n: Int, outlook: Outlook, model: Rhythm) -> F64 {
  decreases max_terms - n

  if not (0 <= n < max_terms and term.share > 0.0) { return term.mean }
  final_mean(term.next(F64(n), outlook, model), n + 1, outlook, model)
}

spec fn is_on_course(term: Term, n: Int, outlook: Outlook, model: Rhythm) -> Bool {
  opaque

  claim if result and not (term.share > 0.0) { identical(term.mean, visits_for(outlook, model)) }

  identical(final_mean(term, n, outlook, model), visits_for(outlook, model))
}

proof fn stays_on_course(term: Term, n: Int, outlook: Outlook, model: Rhythm) {
  require 0 <= n < max_terms, is_on_course(term, n, outlook, model)
  claim is_on_course(term.next(F64(n), outlook, model), n + 1, outlook, model)
}

spec fn has_visits(visits: [F64], outlooks: [Outlook], i: Size, model: Rhythm) -> Bool {
  i < visits.size and i < outlooks.size and identical(visits[i], visits_for(outlooks[i], model))
}

spec fn count_at(classes: [u8], class: Int) -> Int { classes.count(other => other == class) }
spec fn count_below(classes: [u8], class: Int) -> Int { classes.count(other => other < class) }

// Where a counting sort puts the item.
spec fn position(classes: [u8], i: Int) -> Int {
  if 0 <= i < classes.size {
    count_below(classes, classes[i]) + count_at(classes[..i], classes[i])
  } else {
    0
  }
}

proof fn lower_class(classes: [u8], low: Int, high: Int) {
  require low < high
  claim count_below(classes, low) + count_at(classes, low) <= count_below(classes, high)
}

proof fn positions_differ(classes: [u8], j: Int, i: Int) {
  require 0 <= j < i < classes.size
  claim position(classes, j) != position(classes, i)

  if classes[j] < classes[i] { lower_class(classes, classes[j], classes[i]) }
  if classes[i] < classes[j] { lower_class(classes, classes[i], classes[j]) }
}

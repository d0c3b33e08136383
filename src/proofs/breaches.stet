// Why a shift that's clear of the breaches that are found breaks no limit.
part of breaches

pub proof fn clear_shift_keeps_limits(
  found: [Breach],
  work: Timeline,
  agreement: Agreement,
  shift: Span,
) {
  require misses_none(found, work, agreement)
  require every breach in found { is_clear_of(breach, shift, work) }

  claim keeps_limits(work, agreement, shift)

  prove every spell in work.spans {
    every rule in agreement.at(spell.start).rolling_hours {
      if spell.start <= shift.start
          and shift.end <= spell.end
          and governs(rule, spell, work, agreement) {
        keeps_hours(rule, work, shift)
      }
    }
  } by {
    clear_shift_keeps_hours(found, work, agreement, shift, spell, rule)
  }
}

proof fn clear_shift_keeps_hours(
  found: [Breach],
  work: Timeline,
  agreement: Agreement,
  shift: Span,
  spell: Span,
  rule: RollingLimit,
) {
  require has_overfull_periods(found, work, agreement)
  require every breach in found { is_clear_of(breach, shift, work) }

  require work.spans.has(spell), spell.start <= shift.start and shift.end <= spell.end
  require agreement.at(spell.start).rolling_hours.has(rule), governs(rule, spell, work, agreement)
  claim keeps_hours(rule, work, shift)

  length = rule.days * 24 * 60
  prove every start in shift.start - length + 1..shift.end {
    work.count_on_duty(start, start + length) <= rule.most.minutes
  } by {
    if spell.end - spell.start <= length {
      spans.fullest_period(work, spell, start, length)
    } else {
      spans.full_period(work, spell, start, length)
    }
  }
}

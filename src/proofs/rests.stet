// Why judging one more week leaves the earlier ones rightly judged.
part of rests

proof fn adds_week(
  before: [Rest],
  after: [Rest],
  gaps: [Span],
  first_sign_on: Int,
  next: Int,
  last: Int,
  agreement: Agreement,
  miss_before: Int,
) {
  require has_right_roles(before, gaps, first_sign_on, agreement, miss_before)
  require after.size == before.size and is_one_week(after, next, last)
  require every at in next..after.size { at == last or after[at].role is :daily }
  require every at in 0..next {
    after[at].span == before[at].span
      and after[at].role == before[at].role
      and after[at].week_start == before[at].week_start
  }

  require after[last].week_start is some(start)
    and start == (if next == 0 { first_sign_on } else { start_after(before[next - 1], agreement) })
    and is_right_choice(
      start,
      not follows_unfinished_week(before, gaps, next, agreement),
      gaps,
      next,
      last,
      after[last].role,
      agreement,
      miss_before,
    )
  claim has_right_roles(after, gaps, first_sign_on, agreement, miss_before)

  prove every first in 0..next + 1 {
    follows_unfinished_week(after, gaps, first, agreement)
      == follows_unfinished_week(before, gaps, first, agreement)
  }

  prove every chosen in 0..after.size {
    every first in 0..chosen + 1 {
      if is_one_week(after, first, chosen) {
        (first == next and chosen == last) or (chosen < next and is_one_week(before, first, chosen))
      }
    }
  }
}

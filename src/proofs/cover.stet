// Why a debt outlasts a safe shift that doesn't cut into its rest.
part of cover

proof fn keeps_debt(was: Debt, before: Account, after: Account, shift: Span, agreement: Agreement) {
  require is_safe(before, after, shift), before.debts.has(was)
  require accounts.has_rest(after.rests, was.rest, agreement)
  require rests.may_have_role(was.rest, was.role, agreement)
  require any rest in before.rests { debts.is_short(rest) and debts.is_owed_for(was, rest) }
  require every rest in before.rests + after.rests { rests.has_right_rule(rest, agreement) }
  require every rest in after.rests {
    if debts.is_short(rest) {
      any debt in after.debts { debts.is_owed_for(debt, rest) }
    }
  }

  require every a in before.debts {
    every b in before.debts { a.rest != b.rest or a == b }
  }

  claim is_kept(was, after)
}

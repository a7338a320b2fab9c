part of smsplan

// These are the text's costs, as written and with nothing kept, and no total has changed yet.
spec fn Load.examines(self, earlier: Load, text: Str, costs: (Cost, Cost)) -> Bool {
  identical(@planner, earlier.planner)
    and @as_written == earlier.as_written
    and @with_substitutions == earlier.with_substitutions
    and @rewritten_messages == earlier.rewritten_messages
    and @priced_messages == earlier.priced_messages
    and @unkept_segments == earlier.unkept_segments
    and @planner.is_cost_of(text, costs.0)
    and @planner.is_cost_of(@planner.text_to_send(text, []), costs.1)
}

proof fn narrow_approval_keeps_saving(before: Planner, after: Planner, character: Str, text: Str) {
  require after.given == before.given, identical(after.alphabet, before.alphabet)
  require rules.encoding(after.given, character) is :narrow
  require every other: Text {
    other == character or after.approvals().get(other) == before.approvals().get(other)
  }

  claim after.saving(text, []) >= before.saving_by(:made_narrow, text, [])

  (a, b) = (before.approved.used_by(:made_narrow, []), after.approved.used_by(:made_narrow, []))
  rules.equal_approvals_agree(a, b, text, 0)
  rules.agreement_rewords_alike(a, b, text)
}

// The lemmas for the claims of `make`.
part of plan

// The claims of `make` about each issue by itself.
spec fn are_well_cut(entries: [Entry], issues: [[Entry]], policy: Policy, now: Moment) -> Bool {
  opaque
  every at, issue in issues {
    start = count_before(issues, at)
    0 <= start <= entries.size
      and is_right_size(issue, policy.max_size)
      and splits_none_that_fits(entries, issue, policy.max_size)
      and calls_for_issue(entries[start..], policy, now)
      and is_full(entries, start, issue.size, policy.max_size)
  }
}

proof fn one_more_issue(
  entries: [Entry],
  issues: [[Entry]],
  start: Int,
  end: Int,
  policy: Policy,
  now: Moment,
) {
  require is_arranged(entries), 0 <= start < end <= entries.size
  require are_well_cut(entries, issues, policy, now), start == count_before(issues, issues.size)
  require start == 0 or may_end_at(entries, start, policy.max_size)
  require may_end_at(entries, end, policy.max_size)
  require total_size(entries[start..end]) <= policy.max_size
    or every at in start + 1..end { not may_end_at(entries, at, policy.max_size) }
  require calls_for_issue(entries[start..], policy, now),
    is_full(entries, start, end - start, policy.max_size)
  claim are_well_cut(entries, issues + [entries[start..end]], policy, now)

  if total_size(entries[start..end]) > policy.max_size {
    oversize_is_one_rank(entries, start, end, policy.max_size)
  }
}

proof fn overflow_is_due(entries: [Entry], start: Int, end: Int, next: Int, max_size: Int) {
  require 0 <= start < end < next <= entries.size, total_size(entries[start..next]) > max_size
  require every at in end + 1..next { not may_end_at(entries, at, max_size) }
  claim every later in next..=entries.size { total_size(entries[start..later]) > max_size }
  claim total_size(entries[start..]) > max_size, is_full(entries, start, end - start, max_size)
}

proof fn oversize_is_one_rank(entries: [Entry], start: Int, end: Int, max_size: Int) {
  require is_arranged(entries), 0 <= start < end <= entries.size
  require total_size(entries[start..end]) > max_size
  require every at in start + 1..end { not may_end_at(entries, at, max_size) }
  claim every entry in entries[start..end] { entry.rank == entries[start].rank }

  conversation = entries[start].conversation
  prove every at in start + 1..end {
    is_safe_break(entries, at)
      or (entries[at].conversation == entries[at - 1].conversation
        and entries[at].rank == entries[at - 1].rank)
  }

  prove every at in start..end { entries[at].conversation == conversation }
  prove conversation_size(entries[start..end], conversation) == total_size(entries[start..end])
  prove conversation_size(entries, conversation)
    >= conversation_size(entries[start..end], conversation)
}

// The clues that the secretary gives, and which comes next. A save says only that she was asked, so
// any change to how she picks would change the clues in saved games.
import ./charter { Charter, Quota }
import ./club { is_overfull }
import ./group { Group }
import ./minute { Minute }

pub type Clue = names(Group) | tells(Quota) | rules_out(Group)

pub fn Clue.group(self) -> Group {
  match self {
    :names(group) | :rules_out(group) => group
    :tells(quota) => quota.group
  }
}

pub fn Clue.wording(self) -> Text {
  match self {
    :names(group) => "The charter has a quota on {group.subject()}."
    :tells(quota) => "The charter allows at most {quota.group.counted(quota.limit)}."
    :rules_out(group) => "The charter has no quota on {group.subject()}."
  }
}

pub spec fn Clue.is_true_of(self, secret: Charter) -> Bool {
  match self {
    :names(group) => any quota in secret.quotas { quota.group == group }
    :tells(quota) => secret.quotas.has(quota)
    :rules_out(group) => every quota in secret.quotas { quota.group != group }
  }
}

// `given` are the clues so far. Returns none if she has nothing to add.
pub fn next_clue(secret: Charter, draft: Charter, minutes: [Minute], given: [Clue]) -> Clue? {
  proved require every minute in minutes { minute.follows(secret) }
  claim (result is none) == has_said_all(secret, draft, given)
  claim if result is some(clue) { is_due(clue, secret, draft, minutes, given) }

  // Whatever the rule says, a player never pays for a clue that's false or stale.
  claim if result is some(clue) { clue.is_true_of(secret) and not given.has(clue) }

  if pick_quota(secret, draft, minutes, given) is some(quota) {
    is_known = draft.quota_on(quota.group) is not none or given.has(:names(quota.group))
    return if is_known { :tells(quota) } else { :names(quota.group) }
  }

  needless = draft.quotas.filter(quota => {
    secret.quota_on(quota.group) is none and not given.has(:rules_out(quota.group))
  })

  :rules_out((try needless.min_by(quota => quota.group.label())).group)
}

fn pick_quota(secret: Charter, draft: Charter, minutes: [Minute], given: [Clue]) -> Quota? {
  proved require every minute in minutes { minute.follows(secret) }
  claim (result is none)
    == every quota in secret.quotas { not is_open(quota, secret, draft, given) }
  claim if result is some(quota) { is_pick(quota, secret, draft, minutes, given) }

  open = secret.quotas.filter(quota => not draft.quotas.has(quota) and not given.has(:tells(quota)))
  if open.is_empty() { return none }
  for at, minute in minutes {
    invariant not has_lead(minutes[..at], secret, draft, given)

    quota = cause_of(minute, secret) else continue
    if open.has(quota) and minute.mismatch(draft) is not none { return quota }
  }

  open.min_by(quota => rank(quota, secret))
}

// The quota that put somebody out, if one did.
fn cause_of(minute: Minute, secret: Charter) -> Quota? {
  proved require minute.follows(secret)
  claim every quota: Quota {
    (result == quota) == (secret.quotas.has(quota) and is_cause(quota, minute, secret))
  }

  if minute.leaver is none { return none }

  // The overfull groups are each within the one before, so the last is the smallest.
  crowd = minute.everyone()
  secret.quotas.last_where(quota => not quota.holds_for(crowd))
}

// A space sorts before any letter, so labels compare word by word.
fn rank(quota: Quota, secret: Charter) -> (Int, Text) {
  (secret.quotas.count(outer => quota.group.is_within(outer.group)), quota.group.label())
}

spec fn is_open(quota: Quota, secret: Charter, draft: Charter, given: [Clue]) -> Bool {
  secret.quotas.has(quota) and not draft.quotas.has(quota) and not given.has(:tells(quota))
}

spec fn can_rule_out(group: Group, secret: Charter, draft: Charter, given: [Clue]) -> Bool {
  (any quota in draft.quotas { quota.group == group })
    and (every quota in secret.quotas { quota.group != group })
    and not given.has(:rules_out(group))
}

pub spec fn has_said_all(secret: Charter, draft: Charter, given: [Clue]) -> Bool {
  (every quota in secret.quotas { not is_open(quota, secret, draft, given) })
    and every quota in draft.quotas { not can_rule_out(quota.group, secret, draft, given) }
}

// The clue that the rule calls for.
pub spec fn is_due(
  clue: Clue,
  secret: Charter,
  draft: Charter,
  minutes: [Minute],
  given: [Clue],
) -> Bool {
  match clue {
    :names(group) => not is_familiar(group, draft, given) and any quota in secret.quotas {
      quota.group == group and is_pick(quota, secret, draft, minutes, given)
    }
    :tells(quota) =>
      is_familiar(quota.group, draft, given) and is_pick(quota, secret, draft, minutes, given)
    :rules_out(group) => can_rule_out(group, secret, draft, given)
      and (every quota in secret.quotas { not is_open(quota, secret, draft, given) })
      and every other in draft.quotas {
        if can_rule_out(other.group, secret, draft, given) { group.label() <= other.group.label() }
      }
  }
}

spec fn is_familiar(group: Group, draft: Charter, given: [Clue]) -> Bool {
  given.has(:names(group)) or any quota in draft.quotas { quota.group == group }
}

spec fn is_pick(
  quota: Quota,
  secret: Charter,
  draft: Charter,
  minutes: [Minute],
  given: [Clue],
) -> Bool {
  is_open(quota, secret, draft, given)
    and if has_lead(minutes, secret, draft, given) {
      any at in 0..minutes.size {
        points_to(minutes[at], quota, secret, draft)
          and not has_lead(minutes[..at], secret, draft, given)
      }
    } else {
      every other in secret.quotas {
        if is_open(other, secret, draft, given) { is_no_later(quota.group, other.group, secret) }
      }
    }
}

spec fn has_lead(minutes: [Minute], secret: Charter, draft: Charter, given: [Clue]) -> Bool {
  any minute in minutes {
    any quota in secret.quotas {
      is_open(quota, secret, draft, given) and points_to(minute, quota, secret, draft)
    }
  }
}

spec fn points_to(minute: Minute, quota: Quota, secret: Charter, draft: Charter) -> Bool {
  is_cause(quota, minute, secret) and not minute.follows(draft)
}

// Somebody was expelled, and this quota's was the smallest overfull group.
spec fn is_cause(quota: Quota, minute: Minute, secret: Charter) -> Bool {
  crowd = minute.before + [minute.nominee]
  minute.leaver is not none and is_overfull(quota, crowd) and every other in secret.quotas {
    if is_overfull(other, crowd) { quota.group.is_within(other.group) }
  }
}

spec fn is_no_later(a: Group, b: Group, secret: Charter) -> Bool {
  around_a = secret.quotas.count(quota => a.is_within(quota.group))
  around_b = secret.quotas.count(quota => b.is_within(quota.group))
  around_a < around_b or (around_a == around_b and a.label() <= b.label())
}

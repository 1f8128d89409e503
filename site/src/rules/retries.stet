// Many logs give a retry its event's own time, and then only its line shows when it ran.
import ./events { Delivery }

spec fn is_untimed_retry(above: [Delivery], line: Delivery) -> Bool {
  not line.has_processed_at and above.any(it => it.id == line.id and it.happened == line.happened)
}

// Such a success is as early as it can be without coming before one of its account's above it.
spec fn is_placed(above: [Delivery], line: Delivery, at: Moment) -> Bool {
  if not (line.has_succeeded and is_untimed_retry(above, line)) { return at == line.processed }
  at >= line.processed
    and above.all(it => not is_own_success(it, line) or it.processed <= at)
    and (at == line.processed or above.any(it => is_own_success(it, line) and it.processed == at))
}

spec fn is_own_success(other: Delivery, line: Delivery) -> Bool {
  other.has_succeeded and other.account == line.account
}

pub spec fn has_retries_placed(log: [Delivery], placed: [Delivery]) -> Bool {
  placed.size == log.size and every position, line in log {
    at = placed[position].processed
    placed[position] == Delivery { ..line, processed: at }
      and is_placed(placed[..position], line, at)
  }
}

// Successes of the same instant run in the order of their lines, so a retry that's given the time
// of the latest one above it runs after that one.
pub fn with_retries_placed(log: [Delivery]) -> List<Delivery> {
  claim has_retries_placed(log, result)

  var seen = Set<(Text, Moment)>(), latest = Map<Text, Moment>(), placed = List<Delivery>()
  for done, line in log {
    invariant has_retries_placed(log[..done], placed)
    invariant every id: Text {
      every at: Moment {
        seen.has((id, at)) == placed.any(it => it.id == id and it.happened == at)
      }
    }

    invariant every it in placed {
      if it.has_succeeded {
        latest.has(it.account) and it.processed <= latest[it.account]
      }
    }

    invariant every account, at in latest {
      placed.any(it => it.has_succeeded and it.account == account and it.processed == at)
    }

    is_retry = not line.has_processed_at and seen.has((line.id, line.happened))
    after_others = max(line.processed, latest.get(line.account) else line.processed)
    processed = if is_retry and line.has_succeeded { after_others } else { line.processed }
    placed.push(Delivery { ..line, processed })
    seen.add((line.id, line.happened))
    if line.has_succeeded { latest[line.account] = after_others }
  }

  placed
}

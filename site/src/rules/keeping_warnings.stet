// Which kept choices she has to be warned of, since a newer log has changed what they mean.
import ./advice { keeps_canceled }
import ./queue { Entry }

pub data Warnings {
  // The kept choices that revive a subscription now and didn't before, so she was never asked.
  new_revivals: List<Text>,
  // The other kept choices that were the advised ones, and no longer are.
  no_longer_advised: List<Text>,
}

// A kept choice is named just if it has begun to revive, or else has ceased to be advised.
pub spec fn are_due(old_queue: [Entry], queue: [Entry], warnings: Warnings) -> Bool {
  every id: Text {
    warnings.new_revivals.has(id) == (is_reviving(queue, id) and not is_reviving(old_queue, id))
      and warnings.no_longer_advised.has(id)
        == (is_advised(old_queue, id)
          and is_unadvised(queue, id)
          and not warnings.new_revivals.has(id))
  }
}

// `old_queue` is what she decided by, and `queue` is the newer log's, with the kept choices.
pub fn warnings_for(old_queue: [Entry], queue: [Entry]) -> Warnings {
  claim are_due(old_queue, queue, result)

  new_revivals = newly_reviving(old_queue, queue)
  warned = Set.of(new_revivals)
  Warnings {
    new_revivals,
    no_longer_advised: newly_unadvised(old_queue, queue).filter(id => not warned.has(id)),
  }
}

spec fn is_reviving(queue: [Entry], id: Str) -> Bool {
  any entry in queue {
    entry.failure.event.id == id
      and not keeps_canceled(entry.failure, entry.before, entry.choice else :drop)
  }
}

// The failures whose choices revive a subscription that was canceled later.
fn reviving(queue: [Entry]) -> List<Text> {
  claim every id: Text { result.has(id) == is_reviving(queue, id) }

  queue.filter(entry => entry.revives(entry.choice else :drop)).map(entry => entry.failure.event.id)
}

fn newly_reviving(old_queue: [Entry], queue: [Entry]) -> List<Text> {
  claim every id: Text {
    result.has(id) == (is_reviving(queue, id) and not is_reviving(old_queue, id))
  }

  known = Set.of(reviving(old_queue))
  reviving(queue).filter(id => not known.has(id))
}

spec fn is_advised(queue: [Entry], id: Str) -> Bool {
  any entry in queue {
    entry.failure.event.id == id and entry.choice == entry.advice.choice
  }
}

spec fn is_unadvised(queue: [Entry], id: Str) -> Bool {
  any entry in queue {
    entry.failure.event.id == id and entry.choice is some(choice) and choice != entry.advice.choice
  }
}

// The failures whose choices were advised, and now go against the advice.
fn newly_unadvised(old_queue: [Entry], queue: [Entry]) -> List<Text> {
  claim every id: Text {
    result.has(id) == (is_advised(old_queue, id) and is_unadvised(queue, id))
  }

  advised = old_queue.filter(it => it.choice is not none and not it.is_against_advice())
  known = Set.of(advised.map(it => it.failure.event.id))
  queue
    .filter(it => it.is_against_advice())
    .map(it => it.failure.event.id)
    .filter(id => known.has(id))
}

// What the screens show, all derived from her work, and what she can decide. saving.stet holds that
// work, and moving.stet changes its log.
import ./log/reading { Reading, read_log }
import ./rules/advice { Choice }
import ./rules/decisions { with_choice, with_closing }
import ./rules/doubtful_accounts { doubtful_accounts_in }
import ./rules/events { Event }
import ./rules/incident { Incident }
import ./rules/offers { Offer, after_closing_all, offers_in }
import ./rules/queue
import ./rules/repairs { repair_list }
import ./rules/subscription { Field }
import ./rules/verdicts { closing_list }
import ./saving

pub live log = saving.work.log
pub live decided = saving.work.decided.value
pub live choices = @decided.choices
pub live reading = read_log(@log, is_saved: true)
pub live is_open = @reading.is_usable()

pub live incident = incident_in(@reading)
pub live entries = queue.entries(@incident, @choices)
pub live undecided = @entries.count(entry => entry.choice is none)
pub live skipped_by_take_all = @entries.filter(entry => entry.is_skipped_by_take_all())
pub live repair_steps = repair_list(@incident, @choices)
pub live outcomes = verdicts.outcomes(@incident, @repair_steps, @decided.closings)
pub live closing_steps = closing_list(@outcomes)
pub live offers = offers_in(@incident, @entries, @outcomes)
pub live doubtful_accounts = doubtful_accounts_in(@incident, @entries, @outcomes)

pub fn incident_in(found: Reading) -> Incident {
  Incident(if found.is_usable() { found.deliveries } else { [] }, left_out_ids: found.left_out_ids)
}

pub fn entries_of(account: Str) -> List<queue.Entry> {
  @entries.filter(entry => entry.failure.event.account == account)
}

pub fn is_closed(account: Str) -> Bool { @decided.closings.has(account) }

pub fn offer_of(account: Str) -> Offer? { @offers.first_where(offer => offer.account == account) }

// Returns false if the tab had to catch up instead.
pub fn decide(event: Event, choice: Choice) -> Bool {
  saving.revise(it => it = with_choice(it, event, choice))
}

pub fn clear_decision(event: Event) -> Bool {
  saving.revise(it => it = with_choice(it, event, none))
}

pub fn take_advice() {
  advised = queue.after_taking_all(@incident, @choices)
  _ = saving.revise(it => it.choices = advised)
}

// Returns false if the tab had to catch up instead.
pub fn close(account: Str, wanted: [Field]) -> Bool {
  saving.revise(it => it = with_closing(it, account, wanted))
}

pub fn close_all() {
  closed = after_closing_all(@incident, @decided)
  _ = saving.revise(it => it = closed)
}

pub fn remove_closing(account: Str) {
  _ = saving.revise(it => _ = it.closings.swap_remove(account))
}

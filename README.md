# Replay or Drop the Event

A page for the day after an outage. Paste a log of subscription events, and it compares what each
account holds now with what the proper order would have given it. For each event that failed, you
replay it, drop it or substitute a correction, and see the result first. You leave with an ordered
repair list, and the accounts that still differ.

It has no server, and sends nothing anywhere. The log and your decisions are kept in the browser
from when you compare it until you press "Forget this log", and the page asks before it loses
anything that isn't saved, apart from an open correction form. It's written in Stet, whose pages are
experimental, and it has only been tried in Chromium.

    stet run --watch    # serves it at http://127.0.0.1:8080
    stet test           # runs the tests, most of the page's in Chromium
    stet test --scripts # also runs the rules' tests as JavaScript
    stet prove          # proves the claims
    stet release        # writes the site to site/dist

## What it takes a log to mean

- **The vendor's handler ignores dates.** An event writes whatever plan, seats or date it carries,
  and a signup, renewal, reactivation or change of plan makes a canceled subscription active. If
  yours differs, change `status_after` in site/src/rules/subscription.stet. Invoices, emails and
  other side effects aren't modeled.
- **A renewal after a cancellation is yours to judge,** since the log can't say whether the customer
  came back. An account is *renewed after canceling* if, in its proper order, a renewal finds the
  subscription canceled, and either that renewal or the last cancellation before it has never
  succeeded, or the renewal didn't find it canceled when it first succeeded. Each of its failures
  has a caution that names the first such pair. "Take all the advice" decides none of them, whatever
  you've decided for the account. The repair list's screen names it while one is undecided, and
  whenever it would end up live, even if it has no failure. A status that's "Unknown" counts as
  live. Its advice and its verdict are as for any other.
- **A retry ran where its line stands.** A success that has no `processed_at`, and has the same time
  as an earlier line with its id, ran after every success of its account on an earlier line, and
  otherwise as early as its time allows. "Earlier" means once the log runs oldest first. The event
  keeps its place in the proper order. In a log that was sorted by the events' times, only
  `processed_at` can show a late retry.
- **A cancellation with only a date could be at any hour.** It counts as canceled later for every
  failure of its account on that UTC day, as a tie does. It keeps its place at midnight in the order
  of events, so such an account can be left differing. A time written out as midnight is exact.
- **Events at the same instant follow the log's lines** in the proper order. But the advice never
  revives a subscription across a tie with its cancellation, so such an account can be left
  differing, for you to decide.
- **A step that another decision makes revive is marked, with no question.** Advice alone never does
  that on one log, but it can happen once you've gone against the advice for the account. The list
  warns of the step, and the preview of all the advice doesn't mention it.
- **An earlier correction that cancels counts as a cancellation,** even if it failed, so no older
  event is advised to revive that account. The advice may overrule what a correction wrote, even a
  plan or a total of seats that you chose on purpose. A total stands only if the log has no other to
  check it against.
- **An account that's left differing can have a closing correction,** as described below. The advice
  only makes up for failures, and "Take all the advice" adds none.

## Closing corrections

- **One is offered** for an account that "Still differs" and has no undecided failure, even if it
  never had one. Where a differing account can't have one, the page says why.
- **It sets just the values that would differ** after the account's other steps, to what the proper
  order gives. Seats are a total, or a change such as -3 if neither side has a total. A value that's
  "Unknown" in the proper order is left alone, and so are seats that only a correction has given a
  total. It's never empty. Like the advice, it may overrule an earlier correction.
- **It makes a canceled subscription live only if the customer came back.** That takes a signup,
  reactivation or change of plan that isn't canceled later, whether or not it succeeded. A renewal
  isn't enough. Otherwise it leaves the status alone, and says why. That goes for an account that's
  canceled now even where your own earlier step revives it, since that step may never run.
- **You see each value before and after,** and the verdict, and may leave values out. An account has
  one at most, and you can remove it.
- **Changing or clearing a decision for its account removes it,** and the page tells you. One undo
  brings both back. So in the queue, only the chosen card shows the outcome with it.
- **"Close them all"** adds one wherever it's offered and there's none yet, after a preview, and is
  one undo. Of those accounts, it leaves to you the ones that were renewed after canceling, and the
  ones where a decision goes against the advice.
- **They follow all other steps,** in order of account name, with capitals before small letters. The
  id is `close1_` and the name, or `close2_` and so on: the first that no line of the log has, even
  one that was left out. In the download it's a `correct` step with no `replaces`.
- **They're saved,** and count as decisions wherever the page asks before losing those.

## Pasting a newer log

If you've decided anything, a different log asks first: "Keep my decisions", "Start over" or
"Cancel". The question says how many would be kept and how many lost, and names each lost one with
its reason. If none can be kept, it offers only "Start over" and "Cancel". It then just counts them,
but for naming any substitute whose event has succeeded.

- **A decision belongs to its event:** the same id, account, time, type and values. The log's format
  and the order of its lines don't matter, nor does the event's having failed again. A time that's
  only a date isn't the same as that midnight written out.
- **It's kept just as you made it.** A substitute has the values that you gave it, and a choice
  against the advice is kept like any other.
- **One that would now revive is kept too.** The question warns of each that would revive a
  subscription that was canceled later, and didn't before, and the list marks it.
- **So is one that's no longer advised.** The question names each other kept choice that was the
  advised one, and wouldn't be once the decisions are kept. That includes a drop, and a substitute
  whose values are no longer the advised ones.
- **It's lost if its event has gone, has changed or is no longer a failure.** So that no step runs
  twice, a replay is also lost if its event has succeeded. A substitute is lost if its event has
  newly succeeded, or a correction for its event has, such as `fix1_e3` for e3. "Newly" means that
  the old log had no success with that id. A drop is kept for an event that has since succeeded.
- **A closing correction is kept for the values that you chose,** if the new log, with the decisions
  that are kept, would offer its account one for any of them. What they're set to is the new proper
  order's. One that's lost doesn't come back when you decide the account's failures.
- **Afterward, all that's shown is the new log's.** A failure whose decision was lost is undecided,
  as new ones are. What's kept is saved, and you can change it as usual. Undo doesn't reach back to
  the old log.
- **If another tab changes the log or a decision while the question is open,** your answer does
  nothing, and you're asked again about any decisions that there are by then.
- **A tab that couldn't save goes its own way,** as it does with a log over about 5 MB. If another
  tab then saves decisions, this one stops saving, so as not to erase them, and says so. Comparing
  any log in it, even the same one, asks about both tabs' decisions.
- **Where both tabs have decided one failure, or closed one account,** the very same decision counts
  once. Otherwise this tab's is kept or lost as usual, and the other's is named as lost.

## Two limits

Each of these can leave a canceled customer billed.

- **A cancellation with only a date stays at midnight,** so a success later that day overtakes it,
  and the proper order can then have the account live.
- **A log whose accounts don't show its direction is taken as pasted,** even if the order between
  accounts shows that it's newest first. Its ties and retries are then read backward. An account
  shows nothing if it has one line, or lines of one instant, or just a failure, a cancellation and a
  retry with the failure's time. So paste a short log oldest first.

## Using it

1. **Log.** Paste CSV, TSV or JSON lines, open a file, or try the sample. The first screen lists the
   columns and the event types.

       id,time,account,type,result,plan,seats,paid_through
       evt_1,2026-12-04T09:00:00Z,acme,created,ok,Starter,5,2027-01-04
       evt_2,2027-01-04T09:30:00Z,acme,upgraded,failed,Team,,
       evt_3,2027-01-06T16:10:00Z,acme,canceled,ok,,,

2. **Queue.** Each failure shows where its account would end up with each choice, and which one is
   advised. Decide one at a time, or take all the advice after a preview, which leaves you the
   accounts that were renewed after canceling. Press `?` for the keys.
3. **Accounts** has every account as it is, after the repairs, and in the proper order. Open one to
   add or remove its closing correction.
4. **Repair list** has the steps to run, as JSON lines, and the accounts that still differ, as CSV.
   You can close those here, one at a time or all at once. Once you've run the steps, you can paste
   the new log to check. Log a correction, closing or not, with the type `corrected`, and it counts
   toward the present state but not toward the proper order. Log each step with the time at which it
   ran. It doesn't matter if only some ran, or if one failed again. "Start over" lets the advice
   allow for what ran, while a decision that you keep stays as you made it.

Some things that you may notice:

- A line that can't be read, or an id that stands for two different events, holds up the whole log.
  Types that the page doesn't know are left out only once you agree. A line with a correction's id,
  such as `fix1_evt_2`, or `close1_acme` for acme, has to have the type `corrected`. A log that was
  saved before there were closing corrections still opens, whatever type it gives `close1_acme`.
- A column may go by another name, such as `event_id` or `subscription`. If two could be the same
  column and they differ, the log is held up until you rename one. But `customer`, `kind`, `status`,
  `quantity` and `period_end` just give way to a better name, and then can't stand in for it on
  another line. A JSON value has to be text or a number.
- Before you compare, the page names each column or JSON key that it ignores, once, which holds
  nothing up. That includes a name that only ever gives way to a better one, and `state` if it has
  values but none on a correction. A column with no heading goes by its number, unless it's empty.
- An event dates from the earliest line with its id. If one such line has only a date and another
  has that midnight written out, the hour counts as unknown. Times are shown in UTC, and one with no
  zone is read as UTC.
- A log is turned round only if its accounts' own lines mostly run newest first, not counting
  retries that only repeat their event's time. Otherwise it's taken as pasted, whatever the order
  between accounts. Before you compare, the page says which way it has read the log.
- A value that the log never gives is "Unknown". Two such values match, since no event touched them.
- "Repaired" means that the account differs now, and will match once the list has run. One that
  matches both now and afterward is "Already right". An undecided failure counts as not applied.
- You can take the advice in any order. A failure's advice counts on your taking it for the
  account's earlier failures that are undecided, and says so where that makes a difference.
- You can revive a subscription against the advice, after a question. The list marks that step
  "Revives". A later step that would do so if that one didn't run is marked "Could revive".
- An event that succeeded twice, or late, can spoil an account too. The page says so, but its advice
  only makes up for failures, so that takes a closing correction.
- Once a correction or a retry has changed an account's seats, the advice goes by the seats that it
  holds. It skips the failures that those already make up for, and the next takes up any difference.

## The rules, and how they're kept

The proofs start from the log's lines once those have been read, so they don't see a line that was
left out or misread. They end at the list and the figures that the screens are given, and don't
rule out a crash or a hang. No rule rests on a check at run time.

Where the page asks first, it's proved only that each button and key makes a check, and gets a yes
if the check calls for one. That it checks the right failure, that it finds all your decisions, and
that the yes is the button that you pressed are only tested.

**An event that already succeeded under the same identifier is never applied again.** It's proved
that, whatever is decided, no step of the repair list, closing corrections included, has an id that
succeeded anywhere in the log, that no id is on the list twice, and that a replay keeps its event's
id and content. The advice for such an event is proved to be a drop.

**A replay that would revive a subscription canceled later is never recommended.** "Canceled later"
means that the account has a cancellation at or after the failure's time, or one with only a date on
the failure's UTC day, even one that failed too. These are proved of the steps for failures, both
substitutes and replays:

- Each choice is checked for a revival against its account's present state, followed by that
  account's earlier steps on the repair list.
- No advised step revives such a subscription, whether the list is run from the top or that step is
  run alone. That includes each step that "Take all the advice" adds, whatever you'd decided before.
- Taking the advice for some failures changes the advice for none, so an advised step stays advised
  for as long as you take nothing but advice, and keep the same log.
- A step is marked "Revives" exactly when it does so as the list is run from the top, and "Could
  revive" exactly when it doesn't, but would if run alone. The queue warns of just those choices.
- The page asks first if a choice for a failure would revive. Undo, or a decision about an earlier
  failure, can make a step revive with no question, and the step is then marked. "Keep my decisions"
  has a warning of its own instead, as below.

**An account is called repaired only when it matches the properly ordered history.** It's proved
that every account gets a verdict, which is "Still differs" exactly when these two disagree:

- What it will hold: its successful deliveries in the order they were processed, then its steps of
  the repair list, then any closing correction.
- What it should hold: its events applied once each in time order, without earlier corrections.

A retry with no time of its own is proved to get its event's time, or that of its account's latest
success on an earlier line if that's later. No other line's time is changed. That the retry runs
after a success at that same instant is only tested.

**A closing correction changes only what would end up wrong, and only to the proper order's value.**
What's saved is which values you chose, and what they're set to is worked out each time. So these
are proved whatever has been decided, undone or saved:

- It writes only values that its account's other steps leave wrong, makes each of them proper, and
  changes no other. It sets every value that you chose and that it's allowed to, and is never empty.
- It revives a subscription only if the account has a signup, reactivation or change of plan that
  isn't canceled later, whether the list is run from the top or that step is run alone.
- An account has one at most, and they're in order of name.
- One is offered exactly where there's none yet, no failure is undecided and some value can be set.
  "Close them all" sets all such values for just those accounts, but for the ones that were renewed
  after canceling or have a decision against the advice. It changes no decision about a failure.
- Changing or clearing a decision removes its account's closing correction, and no other.

**A kept decision is the very choice that you made, about the very event that you made it for.**
These are proved for any two logs, whatever has been decided or saved:

- A choice is kept, unchanged, exactly when "Pasting a newer log" says so. Nothing else is decided
  in the new log.
- So is a closing correction, but what's kept is which values it sets. What it sets them to can
  change, even from "Canceled" to "Active", and the question doesn't say so.
- If a failure's step on this tab's list has succeeded in the new log, no step is kept for it.
- Nor is one kept for an event that has newly succeeded.
- The question is given, as a warning, just the kept choices that now revive a subscription canceled
  later, and didn't before. It's also given just the others that were advised, and no longer are.

A kept choice may no longer be a good one, and what's proved of the advice doesn't cover it. One
that already went against the advice is only named if it now revives, so look at the accounts that
still differ afterward.

**A change of log loses no decision until you've been told and have agreed, and the question's
counts are what you get.** This is proved of the tab's own decisions, together with any of another
tab's that it has found saved:

- Each is either kept as it was made or counted as lost, and the counts add up.
- Each kept choice stands in the new queue, and each kept replay, substitute and closing correction
  is on the new list.
- The page asks first, before it replaces their log.

What the question shows, that keeping saves just those decisions, and that a tab finds what another
has saved and doesn't save over it are only tested.

**A renewal after a cancellation is yours to judge.** It's proved that each failure is given its
account's first such pair, if there is one, and that "Take all the advice" never decides a failure
of that account. It's proved to decide every other failure, and to leave your own decisions.

**No account that was renewed after canceling ends up live without being named.** It's proved that,
whatever is decided, the repair list's screen is given just those of them that have an undecided
failure or don't end up canceled, each with its first pair.

**You see the result first.** It's proved that the outcome previewed for a choice is the one that
its account has once that choice is made, with the other decisions as they are. The same is proved
of adding a closing correction.

**The advice mends what was lost.** If you take all of it for an account, as "Take all the advice"
does for each that it doesn't leave to you, it's proved that the list leaves these as the proper
order has them, on any log:

- Each value that's right already.
- The plan and the paid-through date, if the lost events make a difference to them.
- The status likewise, unless the account is canceled now.
- The seats, if no correction or retry has touched them and only the losses have put them out.
- The seats after a correction or a retry, if a lost event carries seats, and the account has a
  total both with its corrections and without. So if a list ran in part, the advice on the new log
  doesn't count it twice.

Also proved: the queue has every event that failed, and the list's steps for those are just what was
chosen and are in time order. Taking the advice for a failure never spoils a value that's right at
its turn, and never cancels a subscription that should end up live. A correction is advised only
where a replay would revive, or would give something else. The last two sentences take it that the
account's earlier failures are decided, or will be given their advice.

These are only tested:

- What each type of event does to the status, beyond which ones cancel and which revive, and that it
  writes its own plan and date. The proofs take that as given.
- What all the advice achieves for an account that's canceled now, or whose seats have no total.
- That the advice on a new log still gets each value that the first list would have, whichever steps
  ran or failed again. A status that something other than a failure spoiled is the exception.
- Reading a log, which includes which way it runs, which columns are ignored and whether a time is
  only a date.
- That how accounts' lines are interleaved never changes an account's advice or verdict.
- That closing corrections come after the other steps on the screen and in the download, that each
  has the first id that's free, and the counts in the preview of "Close them all".
- The order of ties, the hourglass, the reasons and cautions given, the two downloads, saving and
  undo, and all that the page draws. The page tests read back its figures, lists and timeline.
- That the page's JavaScript does what the proved code says. Stet has compared choices wrongly
  there, so write `x is some(:drop)` and never `x == some(:drop)`. test/as_javascript.sh runs the
  tests that need no browser as JavaScript, but for rules/reruns.tests, which are left to
  slow/reruns_as_javascript.sh. A page test makes each choice on a tangled log.

The rules are also tested against a plain model that shares no function with them, in
rules/model.tests. Its generated logs have ties, dates with no time, late and repeated successes,
retries that fail or have no time of their own, earlier corrections and choices against the advice.

## The code

In site/src, rules/ has the rules, log/ reads a log, and views/ has the screens. desk.stet holds the
log and the decisions, and the rest of what's shown is derived from those. rules/promises.stet,
rules/closing_promises.stet, rules/keeping_promises.stet and rules/mending.stet hold only proofs,
about the list as a whole.

It uses Stet's look, data_table, code_view's field, undo, uploads, icons, dialog, toasts, tabs,
tooltips and shortcuts. It leaves out sortable, since the order of the repairs follows from the
events; panes, since the queue's list needs no resizing and stacks on a phone; and diff_view, which
compares texts and not four values. The queue is a list to choose from, and the choices are cards
with buttons, so neither is a data_table.

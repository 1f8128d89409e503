# Replay or Drop the Event

This page helps you repair subscription accounts after an outage. Some events were never processed,
and replaying them blindly can do harm, since later events have already changed the accounts.

You paste the log of events, and the page compares each account's *present state* with its *proper
order*. The present state is what the events that succeeded have left. The proper order is what the
account would hold if each event had been applied once, in the order in which they happened. Both
have four values: a status, a plan, a number of seats and a paid-through date.

For each *failure*, which is an event that failed at least once, you make a *choice*. You replay it,
drop it or substitute a correction, and you see the result first. You leave with an ordered *repair
list* of steps to run, and the accounts that still differ. The page has no server, and sends nothing
anywhere.

## Using it

Run `stet run --watch` in this folder, and open http://127.0.0.1:8080.

1. Paste this into "Event log", and press "Compare accounts". You can also open a file of CSV, TSV
   or JSON lines, or try the sample. That screen lists the columns and the types of event.

       id,time,account,type,result,plan,seats,paid_through
       evt_1,2026-12-04T09:00:00Z,acme,created,ok,Starter,5,2027-01-04
       evt_2,2027-01-04T09:30:00Z,acme,upgraded,failed,Team,,
       evt_3,2027-01-06T16:10:00Z,acme,canceled,ok,,,

2. The queue opens on the one failure, evt_2, and shows where acme would end up with each choice. A
   drop would leave it on the wrong plan, and a replay would *revive* it, which means making a
   canceled subscription live again. So the page gives this advice:

   > Substitute a correction. A replay would revive a subscription that evt_3 canceled on 6 Jan,
   > 16:10.

3. Press "Substitute". The figures now say that 0 accounts are already right, 1 is repaired and 0
   still differ.
4. Go to "Repair list", and press "Download JSON lines". You get repairs.jsonl, with this one step:

       {"step":1,"action":"correct","id":"fix1_evt_2","replaces":"evt_2","account":"acme","type":"corrected","plan":"Team"}

With a longer log, you can press "Take all the advice" after a preview, or press `?` for the keys.
"Accounts" shows every account as it is, after the repairs and in the proper order.

An account may still differ once its failures are decided, as when an event succeeded twice. You can
then add a *closing correction*, which is one last step that sets its wrong values. Your *decisions*
are your choices and your closing corrections. The repair list's screen offers the accounts that
still differ as CSV, and once you've run the steps, you can paste the newer log to check them.

## What's proved, and what's only tested

The proofs hold for any log and any decisions. They start from the log's lines once those have been
read, so they don't see a line that was left out or misread. They end at the list and the figures
that the screens are given, and don't rule out a crash or a hang. No rule rests on a check at run
time.

### The brief's three rules

**An event that already succeeded under the same identifier is never applied again.** It's proved
that no step of the repair list has an id that succeeded anywhere in the log, that no id is on the
list twice, and that a replay keeps its event's id and content. The advice for such an event is
proved to be a drop.

**A replay that would revive a subscription canceled later is never recommended.** A subscription is
*canceled later* if it has a cancellation at or after the failure's time, or one with only a date on
the failure's UTC day. A cancellation that failed counts, and so does an earlier correction that
cancels. These are proved of both replays and substitutes:

- No advised step revives such a subscription, whether the list is run from the top or that step is
  run alone. That includes each step that "Take all the advice" adds, whatever you'd decided before.
- Each choice is checked against its account's present state, followed by that account's earlier
  steps. If it would revive, the page asks you first.
- A step is marked "Revives" exactly when it does so as the list is run from the top, and "Could
  revive" exactly when it doesn't, but would if run alone. The queue warns of just those choices.
- Taking the advice for some failures changes the advice for none, so you can take it in any order.

**An account is called repaired only when it matches the properly ordered history.** It's proved
that every account gets a verdict, which is "Still differs" exactly when these two disagree:

- It will hold what its successes give in the order they ran, followed by its steps of the list.
- It should hold what its events give once each in time order, without earlier corrections.

Otherwise it's "Already right" if it matches now as well, and "Repaired" if it doesn't.

### Also proved

"The other rules", below, has the details of each of these.

- **You see the result first.** The outcome previewed for a choice or a closing correction is the
  one that its account has once you make it, with the other decisions as they are.
- **The queue has every failure,** and the list's steps for those are just what you chose, in time
  order. A retry with no time of its own gets its event's time, or that of its account's latest
  success on an earlier line if that's later. No other line's time is changed.
- **Advice does no harm,** once the account's earlier failures are decided or given their advice. It
  never spoils a value that's right at its turn, or cancels a subscription that should end up live.
  It's a substitute only where a replay would revive, or would give something else.
- **The advice mends what was lost,** if you take all of it for an account.
  - It keeps each value that's right already.
  - It mends the plan and the paid-through date, if the lost events make a difference to them. It
    does so for the status too, unless the account is canceled now.
  - It mends the seats if only the losses have put them out, and no correction or retry has touched
    them. If one has, it mends them provided that a lost event carries seats, and the account has a
    total both with its corrections and without.
- **A customer who may have been billed after canceling is left to you.** Each failure of such an
  account is given the first cancellation and renewal that are in doubt. "Take all the advice"
  decides none of those failures, decides every other, and leaves your own decisions. The repair
  list's screen is given just those of these accounts that have an undecided failure or don't end up
  canceled.
- **A closing correction changes only what would end up wrong,** and only to the proper order's
  value. It sets every value that you chose and that it's allowed to, and is never empty. It revives
  only after a signup, reactivation or change of plan that isn't canceled later, whether the list is
  run from the top or it's run alone. An account has one at most, and they're in order of name. The
  rules for where one is offered, where the page adds them all at once and what removes one are
  proved too.
- **A decision that's kept for a newer log is the very one that you made, about the very event.**
  It's kept exactly when the rules say so, and nothing else is decided. No step is kept for an event
  that has succeeded since the old log, or whose step on this tab's list has. The page is given just
  the warnings that the rules call for. What's proved of the advice doesn't cover a kept choice.
- **A change of log loses no decision until you've been told and have agreed.** Each of this tab's
  decisions, and any of another's that it has found saved, is kept as it was made or named as lost,
  and the counts add up. Each kept choice stands in the new queue, and each kept replay, substitute
  and closing correction is on the new list. The page asks first, before it replaces their log.

Where the page asks first, it's proved only that each button and key makes a check, and gets a yes
if the check calls for one.

### Only tested

- The tests check that the page asks about the right failure, that it finds all your decisions, and
  that the yes is the button that you pressed.
- They check what each type of event does to the status, beyond which ones cancel and which revive,
  and that it writes its own plan and date. The proofs take that as given.
- They check how a log is read, which includes its direction, its columns and whether a time is only
  a date. They check the order of ties and of a retry at the same instant as a success, and that how
  accounts' lines are interleaved never changes an advice or a verdict.
- They check what all the advice achieves for an account that's canceled now, or whose seats have no
  total. They also check that the advice on a newer log gets each value that the first list would
  have, whichever steps ran or failed again, but for a status that no failure spoiled.
- They check that closing corrections come last on the screen and in the download, that each has the
  first id that's free, and the counts in the preview of adding them all at once.
- They check saving and undo, that keeping saves just the kept decisions, and that a tab finds what
  another has saved and doesn't save over it.
- They check what the page draws, its reasons and cautions, the two downloads and the example above.
- They check that the page's JavaScript does what the proved code says.

The rules are also tested against a plain model that shares no function with them, on generated logs
with ties, bare dates, late and repeated successes, retries, corrections and unadvised choices.

## The other rules

### Reading a log

- A line that can't be read, or an id that stands for two different events, holds up the whole log.
  Types that the page doesn't know are left out only once you agree.
- A column may go by another name, such as `event_id` or `subscription`. If two could be the same
  column and they differ, the log is held up until you rename one. But `customer`, `kind`, `status`,
  `quantity` and `period_end` just give way to a better name, and then can't stand in for it on
  another line. A JSON value has to be text or a number.
- Before you compare, the page names each column or JSON key that it ignores, which holds nothing
  up. That includes a name that only ever gives way, and `state` if it has values but none on a
  correction. A column with no heading goes by its number, unless it's empty.
- A log is turned round only if its accounts' own lines mostly run newest first, not counting
  retries that only repeat their event's time. The page says which way it has read the log.
- A line with a correction's id, such as `fix1_evt_2`, or `close1_acme` for acme, has to have the
  type `corrected`. A saved log still opens whatever type it gives `close1_acme`.

### What a log is taken to mean

- The vendor's handler ignores dates. An event writes whatever plan, seats or date it carries, and a
  signup, renewal, reactivation or change of plan makes a canceled subscription active. If yours
  differs, change `status_after` in site/src/rules/subscription.stet.
- A value that the log never gives is "Unknown", and two such values match.
- Times are shown in UTC, and one with no zone is read as UTC. An event dates from the earliest line
  with its id, and events of the same instant follow the log's lines.
- A time that's only a date takes its place at midnight, but its hour counts as unknown, even if
  another such line of the event has that midnight written out. A written midnight alone is exact.
- A retry ran where its line stands. A success that has no `processed_at`, and has the same time as
  an earlier line with its id, ran after every success of its account on an earlier line, and
  otherwise as early as its time allows. "Earlier" means once the log runs oldest first. The event
  keeps its place in the proper order.
- A correction counts toward the present state, but not toward the proper order.

### The advice

- The advice only makes up for failures. If an event that succeeded twice or late has spoiled an
  account, the page says so, and it takes a closing correction.
- An undecided failure counts as not applied. A failure's advice counts on your taking it for the
  account's earlier undecided failures, and says so where that makes a difference.
- The advice never revives across a tie with a cancellation, or on the day of one that has only a
  date. Such an account can be left differing, for you to decide.
- Once a correction or a retry has changed an account's seats, the advice goes by the seats that it
  holds. It skips the failures that those already make up for, and the next takes up any difference.
- The advice may overrule what a correction wrote, even a plan or a total of seats that you chose on
  purpose. A total stands only if the log has no other to check it against.
- You can revive a subscription against the advice, after a question. Once you've gone against the
  advice for an account, Undo or another decision can make one of its steps revive with no question.
  The list marks that step, though the preview of all the advice doesn't mention it.

### Renewals after a cancellation

The log can't say whether such a customer came back or was billed by mistake, so that's yours to
judge. An account is *renewed after canceling* if a renewal finds it canceled in the proper order,
and either that renewal or the last cancellation before it has never succeeded, or the renewal
didn't find it canceled when it first succeeded.

Each of its failures has a caution that names the first such pair, and "Take all the advice" skips
them, whatever you've decided for the account. The repair list's screen names it while one is
undecided, and whenever it would end up live or "Unknown", even if it has no failure. Its advice and
its verdict are as for any other.

### Closing corrections

- One is offered for an account that has none yet, has no undecided failure, and differs in a value
  that it can set. The account needn't have had a failure. Where a differing account can't have one,
  the page says why. "Take all the advice" adds none.
- It sets the values that would differ after the account's other steps to what the proper order
  gives, and may overrule an earlier correction. Seats are a total, or a change such as -3 if
  neither side has a total. It leaves alone a value that's "Unknown" in the proper order, and seats
  that only a correction has given a total.
- It makes a canceled subscription live only if the customer came back. That takes a signup,
  reactivation or change of plan that isn't canceled later, whether or not it succeeded. A renewal
  isn't enough. Otherwise it leaves the status alone and says why, even where your own earlier step
  revives the account, since that step may never run.
- You see each value before and after, and may leave values out. You can add or remove one from the
  account's dialog. Changing or clearing a choice for its account removes it too, so in the queue
  only the chosen card shows the outcome with it. The page tells you, and one undo brings both back.
- "Close them all" adds one wherever it's offered, after a preview, and is one undo. It skips an
  account that was renewed after canceling, or where a choice goes against the advice.
- They follow all other steps, in order of account name, with capitals before small letters. The id
  is `close1_` and the name, or `close2_` and so on: the first that no line of the log has, even one
  that was left out. In the download it's a `correct` step with no `replaces`.

### Pasting a newer log

Log each step with the time at which it ran, and each correction with the type `corrected`. It
doesn't matter if only some ran, or if one failed again.

If you've decided anything, a different log asks first. "Keep my decisions" leaves them as you made
them, while "Start over" lets the advice allow for what ran. The question counts what would be kept
and lost, and names each lost decision with its reason. If none can be kept, it offers only "Start
over" and "Cancel", and names only the substitutes whose events have succeeded.

- A choice belongs to its event, which means the same id, account, time, type and values. A time
  that's only a date isn't the same as that midnight written out. The log's format and order don't
  matter, nor does the event's having failed again.
- A choice is lost if its event has gone, has changed or is no longer a failure. So that no step
  runs twice, a replay is also lost if its event has succeeded. A substitute is lost if its event or
  a correction for it has *newly* succeeded, which means that the old log had no success with that
  id. Any other choice is kept, even one against the advice.
- The question warns of each kept choice that would now revive a subscription canceled later, and
  didn't before. It also names each other kept choice that was the advised one and no longer is. One
  that already went against the advice isn't named otherwise, so look at what still differs.
- A closing correction is kept if the new log, with the kept choices, would offer its account one
  for any of the values that you chose. It sets those to the new proper order's, which can turn
  "Canceled" into "Active" without the question saying so. One that's lost doesn't come back.
- Afterward, all that's shown is the new log's, and a failure whose choice was lost is undecided.
  What's kept is saved, and you can change it as usual. Undo doesn't reach back to the old log.

### Saving, and other tabs

- The log and your decisions are kept in the browser from when you compare it until you press
  "Forget this log". The page asks before it loses anything that isn't saved, apart from an open
  correction form.
- If another tab changes the log or a decision while the question about a newer log is open, your
  answer does nothing, and you're asked again about any decisions that there are by then.
- A tab that couldn't save goes its own way, as it does with a log over about 5 MB. If another tab
  then saves decisions, this one stops saving, so as not to erase them, and says so. Comparing any
  log in it, even the same one, asks about both tabs' decisions.
- Where both tabs have decided one failure, or closed one account, the very same decision counts
  once. Otherwise this tab's is kept or lost as usual, and the other's is named as lost.

## Limits

Several of these can leave a canceled customer billed.

- A row that's cut short is read as whole, `NULL` is read as a plan, and two stray quotes can hide
  the lines between them.
- An export that's pasted twice makes every success a repeat. Of two files dropped together, only
  the first is read. `acme` and `Acme` are two accounts.
- A paid-through time goes by its UTC day, and a `processed_at` with only a date is midnight.
- A late success with one line and no `processed_at` goes unseen. So does any late retry without
  one, in a log that was sorted by the events' times.
- A cancellation with only a date stays at midnight, so a success later that day overtakes it, and
  the proper order can then have the account live.
- A log whose accounts don't show its direction is taken as pasted, even if the order between
  accounts shows that it's newest first. Its ties and retries are then read backward. An account
  shows nothing if it has one line, or lines of one instant, or just a failure, a cancellation and a
  retry with the failure's time. So paste a short log oldest first.
- Replaying a failed correction, against the advice, can revive with no question or mark.
- If you agree to lose decisions and that save fails, a new tab still shows them.
- Invoices, emails and other side effects aren't modeled.
- Stet's pages are experimental, and this one has only been tried in Chromium.

## The code

    stet test           # runs the tests, most of the page's in Chromium
    stet test --scripts # also runs the rules' tests as JavaScript
    stet prove          # proves the claims
    stet release        # writes the site to site/dist

It's all in site/src, and each file begins by saying what it's for.

| Where | What it does |
|-|-|
| log/rows, columns, cells, reading | They split the text, pick the cell for each column, parse it, and give the log's lines. |
| rules/subscription, events, history, incident | They work out what follows from a log alone. |
| rules/advice, queue, decisions | They advise on each failure in turn, and hold what's decided. |
| rules/repairs, closing, offers, correction_ids | They make the list's steps, and the ids for its corrections. |
| rules/verdicts, previews, marks, doubtful_accounts | They say what the list would leave, and what to warn of. |
| rules/keeping, pool, losses, keeping_warnings | They carry both tabs' decisions over to a newer log. |
| rules/*_promises | They hold only proofs, about the queue, revivals, mending, closing and keeping. |
| saving | It holds the log and the decisions, names a tab's states, and makes every write. |
| desk, moving | The desk derives what's shown and makes decisions, and moving changes the log. |
| app, views/ | They draw the screens, and app claims that the page asks first. |

Tests are beside the code that they check. The page tests are in views/, by screen or by subject,
and share views/helpers.tests. The plain model is rules/model.tests. Keep it and the spec functions
separate from the code that they check, however alike they look.

Stet has compared choices wrongly in JavaScript, so write `x is some(:drop)` and never
`x == some(:drop)`. test/as_javascript.sh runs the tests that need no browser as JavaScript, but for
rules/reruns.tests, which are left to slow/reruns_as_javascript.sh.

The page uses Stet's look, data_table, code_view's field, undo, uploads, icons, dialog, toasts,
tabs, tooltips and shortcuts. It leaves out sortable, since the order of the repairs follows from
the events; panes, since the queue's list needs no resizing and stacks on a phone; and diff_view,
which compares texts and not four values. The queue is a list to choose from, and the choices are
cards with buttons, so neither is a data_table.

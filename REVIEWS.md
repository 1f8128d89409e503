# Reviews

Each review describes the commit that it names. Both bugs have since been fixed, and the owner has
decided cases 1 to 3 of the first review, and case 1 and the ignored columns of the second.
README.md says what holds today.

## 2027-01-09, at ed8adea

I tried the built page in Chromium:

- The ticket's cases 1, 5, 6 and 7, reloads, double clicks, keys under open dialogs, and two tabs.
- Eight random logs of 300 accounts, against a model of my own. Each had all the advice taken and
  was closed. Then, twice, it was partly run, grown, pasted in a random format and direction, and
  kept. The figures, differing accounts, revivals, kept choices and the question's counts agreed.
- Ids such as `__proto__`, long numbers, formulas, microseconds, far dates, byte order marks, a file
  cut short and the same export twice.
- 60,000 lines, and 3,000 events in one account, where nothing that I timed took over 3 s. Then logs
  that are too large to save.

### One bug

**Once a tab has failed to save, a change of log there erases another tab's saved decisions without
telling her.** Call the eight lines in TICKET.md the small log. The large log is those and 90,000
lines such as `n1,2027-01-07T09:00:00Z,new1,created,ok,Team,2,2027-02-07`, which makes 5.9 MB.

1. In tab A, compare the large log. It says "Your changes couldn't be saved on this device."
2. In a new tab B, compare the small log and make the ticket's four decisions. They're saved.
3. In tab A, compare the small log with case 1's line for dune added.

*The right answer* is a question about those four decisions, as there is when A's first log fits.
The ticket says that a change of log "loses no decision until she has been told and has agreed", and
README.md called that proved. *What it did* was ask nothing. Both tabs show 0 of 4 decided, also
after a reload, and Undo is off. The correction that she typed is gone.

It happens with the question too. In A, begin with the small log, replay e2, and keep that for the
large log. B then opens on the small log, where she makes the other three decisions. At step 3 the
question says "1 decision would be kept, and none lost", and keeping erases those three.

### For the owner to decide

I saw each of these. README.md allows them or says nothing, but each could hurt. Unless it says
otherwise, the account begins with a signup for 5 seats.

1. **A canceled customer who's billed again becomes "Already right".** An upgrade fails on 3 Jan,
   the customer cancels on the 4th, and the upgrade's retry revives them on the 5th. She closes the
   account as canceled. A newer log adds a renewal that succeeded on the 6th. Her closing correction
   is lost as "Its account no longer differs", the list is empty, and there's no caution, since
   neither the cancellation nor the renewal failed. Should this count as renewed after canceling?
2. **A kept decision can count seats twice.** The question doesn't warn of it, though the account
   then shows as differing. Should these be lost, or named?
   - e2 (+2 seats) fails, and she substitutes +2. In the newer log, e2 has succeeded. The question
     says "none lost", and fix1_e2 gives 9 seats where 7 is right. An advised substitute does the
     same on an account with no total.
   - She takes the advice: replay e2 (+2), and substitute 8 seats for e3 (an upgrade with +1, since
     overtaken). The replay fails again, and fix1_e3 runs. The replay is kept, and gives 10, not 8.
3. **A kept replay can cancel a customer who came back.** She replays a lost cancellation, as
   advised, and the newer log adds a later reactivation. The question says only "none lost", and the
   step has no mark. The account shows as differing. Should the question name each kept choice
   that's no longer the advised one?
4. **A kept closing correction can do the opposite of what she saw.** She closes an account as
   "Canceled". The newer log has a reactivation, and then the old cancellation applied again. Now
   close1_acme sets "Active". That's the proper value, but the question doesn't say that it changed.
5. **A row that's cut short is read as whole.** A CSV that ends in `…,upgraded,failed,Busi`, two
   cells short, gets an advised replay with the plan "Busi", and is "Repaired". A row with too many
   cells holds up the log. Should one with too few?
6. **The same export twice makes every success a repeat.** Paste JSON lines below themselves, for an
   account with no total and one +3 that succeeded. The page says that it "was applied twice", and
   "Close them all" takes away 3 real seats. Should it ask about lines that are exact copies?
7. **Replaying a failed correction can revive with no question or mark.** e2 fails on 4 Jan, the
   customer cancels on the 8th, and fix1_e2, which sets "Active", fails on the 9th. The advice is to
   drop it. But the cancellation is before the correction's own time, so it isn't "canceled later".
8. **A paid-through date can lose a day.** `2027-02-04T00:00:00+01:00` is sent as `2027-02-03`.
9. **Two stray quotes can hide lines of a TSV.** If one line's note begins with `"` and a later
   one's ends with it, all between is one cell. A cancellation there is gone, with no problem shown.
10. **Two of README.md's "Three limits" end in a clean verdict with no warning on the list.** A lost
    cancellation that has only a date, on the day of a successful upgrade, is dropped by "Take all
    the advice" and is "Already right". A kept replay of a renewal, where the newer log adds an
    earlier cancellation, revives the account and is "Repaired", and the question doesn't name it.

## 2027-01-09, at 09417b1

The code is as it was for the review above, whose bug and ten cases still stand. I tried the built
page in Chromium, where that one didn't look:

- Logs that are grouped by account or begin after the signups, late cancellations, columns that the
  page doesn't know, 17 ways to write a time, zero seats, small numbers as ids, and a browser in
  another time zone.
- Both downloads, for four random logs of 1,500 accounts. Run through a handler of my own, the list
  gave the page's figures. Pasted back as having run, it left no step to advise. For the two logs
  where I checked the CSV, it named just the accounts that differ.
- About 2,000 random clicks and keys, after which Undo went back through every saved state exactly.
  Also keys pressed fast, a save from before closing corrections, damaged saves, and scrolling to
  every differing account on a phone.
- 40,000 unreadable lines, 30,000 failures, 4,000 failures in one account, 40,000 retries of one
  event and 15,000 closing corrections. Nothing that I timed took over 5 s.

### One bug

**Another account's line can turn a log round, so that a revived customer is called "Already
right".** This log is grouped by account, and each account's lines are oldest first:

    id,time,account,type,result,plan,seats,paid_through
    a1,2027-01-04T09:00:00Z,acme,upgraded,failed,Team,,
    a2,2027-01-05T09:00:00Z,acme,canceled,ok,,,
    a1,2027-01-04T09:00:00Z,acme,upgraded,ok,Team,,
    b1,2027-01-03T09:00:00Z,bolt,created,ok,Team,3,2027-02-03

*The right answer* is that acme is "Active", should be "Canceled", and still differs, since the
retry ran after the cancellation. The page says just that without bolt's line, or with it at the
top. README.md turns a log round "if its accounts' own lines mostly run newest first", and no
account's do. It gives acme's three lines as a case that's "taken as pasted".

*What it did* was show acme as "Canceled" now and "Already right", and say "No account still
differs", with no warning. If she has closed acme before bolt's line is added, her closing correction
is lost as "Its account no longer differs", and the customer goes on being billed.

It takes a log in which no account shows the direction, such as a short export of the outage alone.
With acme's signup at the top, the answer is right. I made six logs of 200 accounts in order of
name, where ten were like acme and the rest had one renewal each. Two came out as 200 already right.
Ties turn round too: with a lost upgrade and then a lost cancellation at one instant, bolt's line
changes the advice for the cancellation from a replay to a drop, and acme is "Repaired" as "Active".

### For the owner to decide

I saw each of these. README.md allows them or says nothing, but each could hurt. Unless it says
otherwise, the account begins with a signup.

1. **"Take all the advice" can revive a customer who never came back.** A cancellation fails on
   3 Jan, so a renewal succeeds on the 4th. A missed payment, e4, fails on the 5th, and the
   cancellation's retry succeeds on the 8th. The advice is fix1_e4, which takes the account from
   "Canceled" to "Past due", and it's "Repaired". There's no caution, question or mark, though the
   account had the caution until the retry ran. Should a cancellation that only succeeded after the
   renewal still count as renewed after canceling?
2. **A late success can go unseen.** An upgrade of 4 Jan is applied after a cancellation of the 6th,
   so the account is live. With `processed_at` the page says so. In each of these it says "Canceled"
   and "Already right":
   - The column is called `processedAt` or `delivered_at`. Should the page name the columns that it
     ignores, as it does types?
   - There's no such column, and the upgrade's only line is below the cancellation's.
   - The retry's `processed_at` is `2027-01-06`, which is taken as midnight, and the cancellation
     is at 09:00 that day, on the line above.
3. **Of two files dropped together, only the first is read,** with no message. If the second has the
   cancellation, the advice for the first's lost upgrade is a replay. Should it refuse them?
4. **`acme` and `Acme` are two accounts.** With the cancellation under one and a lost upgrade under
   the other, the advice is a replay. Should it ask about names that differ only in case?
5. **`NULL` is read as a plan.** In a database's CSV with no seats or paid_through column, a lost
   missed payment gets an advised replay with the plan "NULL", and is "Repaired". Should it ask?

# Reviews

## 2027-01-08, of b499c66

One bug was found, and there are five questions for the owner. Each case starts afresh, with the first
policy. fog/551 is the scene fog on the card rtx, driver 551, quality high, and "551→552" is a lead's
replacement of that driver.

### Bug: a late batch gets 500 if it names a forgotten combination and its predecessor

**Input.**

1. Build 1 reports fog/551 at 0, and a lead declares 551→552.
2. Build 2's first batch reports sky/551 at 0.
3. Build 3 reports fog/552 at 0.04.
4. The lead gives up on 552: they retire fog/552 and forget 552, which gives `forgotten` 1.
5. Build 2's second batch arrives, with fog/551 at 0, fog/552 at 0.04 and sea/551 at 0.9.

**The right answer** is 200, with all three results saved, so that sea/551 blocks. The ticket says that
a build may report a forgotten combination again. NOTES.md says that a late result takes its build's
place, and brings a retired combination back. The same batch gets 200 if 552 isn't forgotten, and so
does each result if they're sent one at a time. The rules pull both ways on whether fog/551 ends up
retired (see question 2), but none of them refuses the batch.

**The program** replies 500 `{"error": "internal", "message": "it failed"}` and saves none of the batch,
on a retry and after a restart too. So sea/551's unrelated failure is lost, and `GET /blockers/today`
says `is_blocked: false`. The log has "State.rules rejected a change: only a lead or a newer successor
retires a combination, until its next result". The random stories below met this nine times.

### For the owner to decide

Each of these was seen, and follows from the tickets, README.md or NOTES.md. The worst is first.

1. **Should forgetting be able to give a known defect 14 fresh days?** Build 1 tries fog/552 at 0.04,
   and a lead retires it and forgets 552. Build 2 reports fog/551 at 0.04, and it uses up its 14 days in
   a waiver. The lead declares 551→552 and 552→553, and build 3 reports fog/553 at 0.04. It has **0
   days**, and a programmer's new waiver excuses it for 14 more. It has 14 days and is `out_of_days`
   if fog/552 was only retired, and also if fog/552 was never reported. A forgotten combination is
   handed nothing, yet the way back ends at it. NOTES.md's second question doesn't mention this cost.
2. **Should a late result for a forgotten driver unblock the build?** Follow the bug's steps 1 to 4,
   with fog/552 at 0. Build 2 reports fog/551 at 0.9, which blocks. Another of build 2's batches reports
   fog/552 at 0. That takes over again, and retires fog/551 because of build 3's result, from before it
   was forgotten. Nothing then blocks. If 552 isn't forgotten, fog/551 goes on blocking.
3. **Should a repeated batch undo forgetting?** Build 1 reports fog/551 at 0.04, and it gets a waiver.
   After 551→552, build 2 reports fog/552 at 0.04, and a lead forgets 551. Build 1's batch is sent again.
   fog/551 is back, and blocks today's build as `no_waiver`, on a driver that nobody tests.
4. **Should passes from before it was forgotten trim a combination?** fog/552 passes builds 1 and 2, and
   is retired and forgotten. fog/551 fails build 3 and gets a waiver. After 551→552, one pass in build 4
   adds fog/552 to that waiver and trims it at once. At 0.04 in build 5, it blocks as `no_waiver`. This
   belongs with NOTES.md's first question.
5. **Should a lead be able to forget a large farm while it's busy?** With 200,000 combinations in three
   waivers each, and short names, one result that arrived meanwhile waited 9 s, and forgetting got 503
   after 15 s. Alone, it took 16 s. README.md warns of this, but there's no `gpu` to do it in parts by.

### What was tried, with nothing else found

- 600 random stories of 60 steps, on the built server, against a separate model in Python. They mixed
  late and repeated results, waivers, splits, withdrawals, retiring, forgetting and loops of
  replacements, all within one day. The server was killed and restarted after every hundredth.
- Counts over several weeks in simulation, with a chain of drivers, a rollback and eight days down.
- 200 races of two requests to forget, a result, an approval and a denial. A repeated idempotency key.
- Strangers and each role on six routes, another's waiver, and approving one's own extension.
- Odd scores (`1e999`, `-0.0`, NaN, a field given twice), dates from year 0 to 10000, bad cursors,
  misspelled fields, odd members' names, 265 members and the quota of machines.
- Switching and forgetting 200,000 combinations, in 5,000 open waivers and in 20,000 ended ones.
  Forgetting took 6 s and 2 s.

The sizes at which README.md has every combination in ten waivers weren't run again, and nor was a
clock that's set back.

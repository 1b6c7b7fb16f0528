# Reviews

## 2027-01-08, at 6abdd7e

**No bug found.**

### What was tried
All through a separate project that imports the package.

- 40,000 random plans on calendars of 3 to 12 days, around zero and at both ends of Int, against a
  full search written afresh from the spec and the tickets. They had repeated and backward windows,
  needs from 0 to 2^56, intervals below 1 and at both ends of Int, and unsorted, repeated and
  clashing days. Each plan with a visit went on through ten tries at a move, some in an earlier plan
  or with an outdated visit. Every day, member, leeway, unserved entry, failure and answer of
  `can_move` and `can_move_all` agreed, and the first plan stayed as it was.
- Windows as wide as Int, with the longest intervals, and moves from one end to the other.
- 20 large inputs, most of a million windows or days: all tied, nested, in falling order, inside a
  long closure, among a million bookings, and with short intervals among long ones. The slowest plan
  took 4.6 s, and no move took longer than its plan. Ten million visits took 1.5 GB.
- Editing a plan from outside doesn't compile, and a `Visit` with a widened leeway is refused.
- The README's example and the demo print the right plans.

### Known gaps, for the owner to decide
README.md names each of these, so none is counted as a bug. The likeliest to hurt comes first.

1. **Planning again loses the moves.** With windows 1 to 10, 5 to 20 and 15 to 20, move the visit on
   10 to 6. Then close day 100, which is in no window. That takes a new plan, which has the visit
   back on 10, though the customer was told 6. Booking day 6 keeps the day, but takes item 1 off day
   20. Should a plan be able to take a new closure or window, and keep its moves?
2. **An outdated visit is refused in the same words as a bad day.** A window from 1 to 20 that needs
   2 has visits on 19 and 20. Move 20 to 5. Then, in the new plan, move the first plan's visit on 19
   to 10. It fails with "the visit on day 19 can't move to day 10", only because that visit's leeway
   has grown. With the new plan's visit, day 10 is allowed. So a customer could be refused a day
   that's free. Should the failure say which of the two it is?
3. **A window with no real end and an interval never gets an answer.**
   `Window { first: 0, last: Int.max_value(), interval: 91 }` is a natural way to write "until
   further notice", and calls for 10^17 visits. It had taken 412 MB when it was stopped after 10 s.
   The owner has chosen to have no limit on visits. Should a plan that can't fit in memory fail?
4. **Some moves that `can_move_all` allows can't be recorded in any order.** Two windows from 1 to
   2, needing 1 and 2, have visits on 1 and 2. `can_move_all([2, 1])` is true, but neither visit can
   move alone. Should there be a way to make several moves at once?

The open question in NOTES.md behaves as it's described there: the item stays in all three visits.

## 2027-01-08, second review, at 5fd1ebc

**One bug found.** The plans and moves themselves were all right.

### Bugs
1. **A program that adds the package can't be released, even the README's example.**
   - **Input.** In an empty folder outside this repository, run `stet new . tool` and
     `stet add PATH/TO/THIS/FOLDER local/visits`. Delete the starter's src/main.tests,
     src/rules.stet and test/, and put the example from README.md in src/main.stet. Run
     `stet release --fresh`, which takes about a minute.
   - **Right answer.** It releases out/main. SPEC.md asks for "a package that other programs
     import", README.md says to add it this way, and a release is how a Stet program ships. The same
     steps pass at 96f9876, just before the ticket for moves, with that commit's example.
   - **What it did.** It exits with 1 and builds nothing: "release: FAILED: 5 claims aren't proved".
     All five are in the package, under deps/local.visits/planning/: choosing.stet:64,
     interval_proof.stet:233, move_proof.stet:63, move_proof.stet:212 and moved_plan_proof.stet:116.
     The program's own `stet prove` exits with 3, for the same five.
   - **It also breaks programs that never make a move.** The example from 96f9876, which calls only
     `plan`, fails on the first four once it has today's package.
   - **No way round it was found.** It still fails with `--thorough`, after `stet prove deps`, and
     with this repository's proofs/ copied into the program.
   - **These all pass, so they don't show it:** `stet release` in this repository, a release of the
     demo, and the importing program's `stet run`, `stet build` and `stet prove deps`.

### What was tried
The first review searched small calendars in full, and timed large inputs. This one tried shipping
a program that uses the package, and checked every answer at the sizes in between.

- 200 random plans of 17 to 9,000 windows, with up to 2,284 visits, in an optimized and a
  development build. 118 were on calendars of up to 1,500 days, against a solver of difference
  constraints, which shares no method with the planner. 82 had days scattered over 16 to 64 bits,
  against a planner in Python's unbounded integers. Every day, member, leeway and unserved entry
  agreed, as did 2,225 moves, 2,646 refusals and 1,504 answers of `can_move_all`.
- 18 more large inputs, among them orders that are hard to sort, days that differ only in their high
  bits, 2,000 different intervals in one window, and 100,000 machines over ten years. The slowest
  plan took 7 s, for a million scattered windows with intervals. No move took longer than its plan.
- 300,000 tries at a move, each in the plan that the last one gave, took no more memory than 1,000.
- 32 tasks that each made moves from one shared plan got the same answers as they did in turn, and
  the shared plan stayed as it was.

The four known gaps above still stand, and no new one was found.

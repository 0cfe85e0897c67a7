# Reviews

## 2027-01-07, after drying times (at dc4026a)

### What was tried
All of it ran from a separate project that imports the package.
- 20,000 small drawn shops against an independent model, with many ties, steps of no time, odd names,
  times in units of 10^15, releases, states and drying. The starts, finishes, chains, swaps, circular
  waits and rests all agreed, and nothing panicked.
- README.md's three examples, which print what it says, and the demo.
- Times in 17 shapes of shop, of up to 400,000 operations. They were in line with README.md.
- The search against a separate optimizer in 14 kinds of line with 6 to 100 jobs, and against plans
  made by hand. Up to 15 jobs it was within 8%, and usually equal. Larger lines showed the bug below.

### Bug: in a line of 100 jobs, the search leaves slow-drying pieces until late
The ticket says that the search uses drying to choose the order. It needn't find the best, but here
it gains little on the first schedule, and finishes 33% to 81% later than a planner who paints the
slow-drying pieces first. Jobs count from 0, and each finish is from the default options.

| Shop | First schedule | `solve` | By hand |
|-|-|-|-|
| A. Case 8's line with 100 jobs, and no colors or changeovers. Job i dries for 1,440 if i mod 10 is 9, and otherwise for 30. | 3,080 | 3,000 | 1,658 |
| B. 100 jobs of booth (10) and sander (1). Each odd job dries for 500 after the booth. | 1,501 | 1,331 | 1,002 |
| C. Case 8's line with 200 jobs, and its colors and changeovers. Each odd job dries for 1,400, and the others don't dry. | 5,347 | 4,636 | 3,426 |

Case 8's job i goes to the saw for 5 + (8i mod 21), the sander for 5 + (13i mod 19), the booth for
5 + (7i mod 23), and after drying to packing for 5. Its color is number 3i mod 5, and changing to a
later one takes 15, and to an earlier one 60.

The right answer is a finish near the one by hand. In those plans the slow-drying jobs go first and
then the others, each group as listed (in C, color by color). The last machine takes pieces as they
become dry. `Schedule.new` accepted each plan, and gave the finish in the table.
- It isn't one unlucky seed. Seeds 0 to 9 gave 2,278 to 3,056 for A, 1,221 to 1,361 for B, and 4,401
  to 4,792 for C. With 2,000,000 steps, A reached 1,643, but B only 1,111.
- The workaround that the ticket wanted to be rid of does better than `drying`. With an invented
  machine for each wet piece, `solve` gives 1,650 for A, 1,002 for B and 3,808 for C.
- Replanning as README.md shows throws a good plan away. Improve A's plan by hand to 1,650, take
  `rest(1)`, and solve it unedited. It finishes at 3,040.

### For the owner to decide
These follow the written rules, but could hurt a user. Red to white and white to red take 60 here,
and each painting step takes 10.
1. **Should a replan be able to start from the old order?** `solve` on a rest starts afresh, so it can
   finish later with nothing changed: case 8 goes from 679 to 683 at time 20. `rest.sequences` avoids
   that, but no longer fits once a rush job is added.
2. **Should a replan's finish count the kept work?** Take an oven job of 500, and a saw job of 5 that's
   released at 20. The rest at 10 finishes at 25, though the oven runs until 500.
3. **Should a misspelled machine be refused?** One white job, on a booth that's red and busy until 100,
   starts at 160. If the state says "Booth", it starts at 0. If a step says "Booth", it runs at the
   same time as one in "booth".
4. **Should a missing changeover be refused?** A red and a white job finish at 80. If only red to white
   is listed, or both kinds are misspelled, they finish at 20. Once "" is listed, a third job whose
   kind was forgotten goes between them, and all three finish at 30.
5. **Should a job that's added to a rest be able to start in the past?** With no release, and on a new
   machine, one that was added to the rest at 5 started at 0.
6. **Should the search do better with two booths?** In drawn lines where a piece has its own color in
   each, it was 11% to 17% later than the other optimizer with 40 jobs, and 20% to 24% with 100.
7. **Should the search stop when nothing can be gained?** 10,000 jobs on one machine, with no
   changeovers, took 51 s, though every order finishes at the same time.
8. **Should `:too_long` mention drying, releases and free times?** Case 6's refused shop has durations
   of 2 and no changeovers, but is told that "the durations and changeovers could add up to more than"
   the limit.

## 2027-01-07, a second look (at 0672376)

### What was tried
All of it ran from a separate project that imports the package. It left out what the review above
covered, whose bug is still open.
- 5,000 drawn days with six replans each, and a rush job at each replan. The kept work and the new
  plans, checked as one timetable against the jobs as first given, broke no rule.
- 15,000 drawn shops of two to five jobs against an exact search, with repeat visits, uneven
  changeovers, releases, states and drying. `solve` found the best in all but three, which were 2%, 3%
  and 16% later.
- 2,020 drawn paint lines of 12 to 200 jobs, from the first schedule and from the jobs as listed. None
  finished later than running whole colors by hand.
- Up to ten copies of one shop side by side, so that their chains tie. They finished within 6% of one.
- One change at a time to a line of 200 jobs: a clock that starts at 1,800,000,000, times multiplied by
  60,000, 100,000 empty jobs or unused states, and a million unused changeovers. None changed how long
  the plan takes, or slowed the search much. The lowest and highest seeds work, and more steps never
  did worse.
- Times in shops where nearly every swap is a circular wait. The slowest took 38 s for 4,000
  operations, with other runs going on. Nothing panicked.
- Shops built from a known answer, which showed the bug below, and questions 11 and 12.

### Bug: with no changeovers, the search can't put a line of two products in order
The shop has a saw and a sander, and no changeovers, drying, releases or states. The first half of the
jobs are saw (30) and sander (5). The second half are saw (5) and sander (29).

The right answer is a finish near the one by hand, in which both machines take the second half first.
`Schedule.new` accepted that plan, and gave the finish in the table. It's the best possible, since the
saw never stops and only 5 of sanding follows it. The search needn't find the best, but here it
finishes 27% to 65% later, and with 200 jobs gains only 2% on the first schedule.

| Jobs | First schedule | `solve` | Seeds 0 to 9 | By hand |
|-|-|-|-|-|
| 30 | 890 | 674 | 625 to 722 | 530 |
| 60 | 1,775 | 1,605 | 1,581 to 1,607 | 1,055 |
| 100 | 2,955 | 2,785 | 2,785 to 2,835 | 1,755 |
| 200 | 5,905 | 5,785 | 5,735 to 5,785 | 3,505 |

- **A changeover that can never happen gets the best finish.** Give every saw step the kind "x", and
  list "x" to "y" at 1, though no step is "y". Every plan takes just as long as before, but `solve`
  now gives the finish by hand in all four rows.
- With 2,000,000 steps, 60 jobs reach 1,144, and 200 jobs only 5,517.
- It doesn't need equal times. Let odd jobs draw saw (30 to 40) and sander (5 to 15), and even ones saw
  (3 to 8) and sander (22 to 32). Ten such lines of 100 jobs finished 19% to 28% later than the best,
  and ten of 200 jobs 37% to 45% later.
- A replan loses the good order. Take the plan by hand for 60 jobs, and solve its `rest(1)` unedited.
  It finishes at 1,583.
- It's like the bug above, but needs no drying, and shows with 30 jobs. So check a cure against both.

### For the owner to decide
These follow the written rules, but could hurt a user. The numbers go on from the list above.

9. **Should one late job switch off the search for all the others?** Case 8's 30 jobs, without drying
   or packing, are done at 599, with four changeovers. Add a job of saw, sander and white booth, 5
   each, that's released at 1,440. The finish is now 1,455 whatever they do, so they stay as in the
   first schedule, and are done at 938, with eight changeovers.
10. **Should a replan be able to move work that's kept but hasn't started?** Red to white takes 60. Job
    0 is booth (10, red), job 1 is saw (30), and job 2 is saw (20) and booth (10, white), taken in that
    order. At 11 the booth's changeover has begun, so `rest(11)` keeps job 2's sawing at 30 and its
    painting at 70. If the saw has just broken down, a later free time for it moves neither.
11. **Should the search do better with many colors?** One booth has n jobs of 10, and job i has shade
    7i mod n. Changing to a higher shade takes 5, and to a lower one 60. With 20, 30 and 40 jobs,
    `solve` gives 350, 555 and 815, where going from lowest to highest gives 295, 445 and 595.
12. **Should it do better when the saw has changeovers too?** This is question 6 with a known answer.
    Job i of 200 is saw (10, wood i mod 2), sander (8) and booth (10, color i mod 5). Changing wood
    takes 10, and colors change as in case 8. `solve` gives 2,623. Going color by color, and starting
    each with the wood that the last one ended with, gives 2,088.

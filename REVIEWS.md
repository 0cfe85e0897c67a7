# Reviews

## 2027-01-07, after drying times (at dc4026a)

### What was tried
All of it ran from a separate project that imports the package.
- 20,000 small drawn shops against an independent model, with many ties, steps of no time, odd names,
  times in units of 10^15, releases, states and drying. The starts, finishes, chains, swaps, circular
  waits and rests all agreed, and nothing panicked.
- README.md's three examples, which print what it says, and the demo.
- Times in 17 shapes of shop, of up to 400,000 operations. They were in line with README.md.
- The search against a separate optimizer in 14 kinds of line with 6 to 100 jobs, and against plans
  made by hand. Up to 15 jobs it was within 8%, and usually equal. Larger lines showed the bug below.

### Bug: in a line of 100 jobs, the search leaves slow-drying pieces until late
The ticket says that the search uses drying to choose the order. It needn't find the best, but here
it gains little on the first schedule, and finishes 33% to 81% later than a planner who paints the
slow-drying pieces first. Jobs count from 0, and each finish is from the default options.

| Shop | First schedule | `solve` | By hand |
|-|-|-|-|
| A. Case 8's line with 100 jobs, and no colors or changeovers. Job i dries for 1,440 if i mod 10 is 9, and otherwise for 30. | 3,080 | 3,000 | 1,658 |
| B. 100 jobs of booth (10) and sander (1). Each odd job dries for 500 after the booth. | 1,501 | 1,331 | 1,002 |
| C. Case 8's line with 200 jobs, and its colors and changeovers. Each odd job dries for 1,400, and the others don't dry. | 5,347 | 4,636 | 3,426 |

Case 8's job i goes to the saw for 5 + (8i mod 21), the sander for 5 + (13i mod 19), the booth for
5 + (7i mod 23), and after drying to packing for 5. Its color is number 3i mod 5, and changing to a
later one takes 15, and to an earlier one 60.

The right answer is a finish near the one by hand. In those plans the slow-drying jobs go first and
then the others, each group as listed (in C, color by color). The last machine takes pieces as they
become dry. `Schedule.new` accepted each plan, and gave the finish in the table.
- It isn't one unlucky seed. Seeds 0 to 9 gave 2,278 to 3,056 for A, 1,221 to 1,361 for B, and 4,401
  to 4,792 for C. With 2,000,000 steps, A reached 1,643, but B only 1,111.
- The workaround that the ticket wanted to be rid of does better than `drying`. With an invented
  machine for each wet piece, `solve` gives 1,650 for A, 1,002 for B and 3,808 for C.
- Replanning as README.md shows throws a good plan away. Improve A's plan by hand to 1,650, take
  `rest(1)`, and solve it unedited. It finishes at 3,040.

### For the owner to decide
These follow the written rules, but could hurt a user. Red to white and white to red take 60 here,
and each painting step takes 10.
1. **Should a replan be able to start from the old order?** `solve` on a rest starts afresh, so it can
   finish later with nothing changed: case 8 goes from 679 to 683 at time 20. `rest.sequences` avoids
   that, but no longer fits once a rush job is added.
2. **Should a replan's finish count the kept work?** Take an oven job of 500, and a saw job of 5 that's
   released at 20. The rest at 10 finishes at 25, though the oven runs until 500.
3. **Should a misspelled machine be refused?** One white job, on a booth that's red and busy until 100,
   starts at 160. If the state says "Booth", it starts at 0. If a step says "Booth", it runs at the
   same time as one in "booth".
4. **Should a missing changeover be refused?** A red and a white job finish at 80. If only red to white
   is listed, or both kinds are misspelled, they finish at 20. Once "" is listed, a third job whose
   kind was forgotten goes between them, and all three finish at 30.
5. **Should a job that's added to a rest be able to start in the past?** With no release, and on a new
   machine, one that was added to the rest at 5 started at 0.
6. **Should the search do better with two booths?** In drawn lines where a piece has its own color in
   each, it was 11% to 17% later than the other optimizer with 40 jobs, and 20% to 24% with 100.
7. **Should the search stop when nothing can be gained?** 10,000 jobs on one machine, with no
   changeovers, took 51 s, though every order finishes at the same time.
8. **Should `:too_long` mention drying, releases and free times?** Case 6's refused shop has durations
   of 2 and no changeovers, but is told that "the durations and changeovers could add up to more than"
   the limit.

# Notes

## Open questions about the spec
Each has the answer that the program gives today.
- **How many candidates are "many"?** At least two, and at least a third of those who sealed a
  report.
- **What is a "spot"?** A word of the original, with the spaces after it. Candidates who mend one
  fault in different ways are then counted together.
- **What is each thing worth?** A find earns 1 and its repair 1 more. A false alarm costs 2, since it
  spoils as much as a repair mends, and so changing words at random doesn't pay.
- **What follows if the original was wrong?** Those who flagged the word earn 1 in place of the false
  alarm. A mistake that was planted in that word had no right answer, so it earns its full 2.
- **How different are the copies?** No two in a trial are the same. They may share some mistakes when
  the passage is short for the number of candidates.
- **Who may examine, and who may enter?** Any member may set a trial. Entering takes an invitation
  that works once, since someone with two copies could find the mistakes by comparing them.

## Rules that must always hold
1. My copy has as many of each kind of mistake as everyone else's, and no two of them overlap.
2. Nobody else in the trial gets the same copy as I do.
3. If my corrections restore the original cells, I get the credit, however I wrote them.
4. Nobody else reads my report before closing, nobody changes it, and nobody hands one in late.
5. The examiner doesn't see my name until the marks are final, and final marks never change.
6. If many of us flagged a spot, the examiner has to rule on it before the marks are final, and a
   ruling that the original was wrong never costs me marks.

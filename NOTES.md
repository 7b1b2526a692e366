# Notes

## Open questions
- **Who counts as a teacher?** The spec doesn't say. Anyone with an account may set up a chamber,
  and is its speaker. They have no power in any other chamber.
- **What does a tie do?** It leaves things as they are: an amendment or a bill is defeated, and the
  government survives.
- **Whose broken promises do members weigh?** Their own leader's, made to other leaders. These lower
  loyalty. They aren't pressure from home, so they never cause a rebellion by themselves.

## Rules that must always hold
1. Each member is counted exactly once in every vote.
2. An amendment falls without a vote if an earlier one removed the clause it changes.
3. A member rebels only when the recorded pressure from home outweighs their loyalty.
4. Nothing becomes law, and no government falls, without a majority.
5. Each night's sitting happens once, and what it published is never changed.
6. Nobody else can tell my members how to vote, or make a promise in my name.
7. My rivals can't see my whips or my deals before the sitting, and outsiders see nothing of my
   chamber.

# Notes

## Open questions
- **Does every choice need a speed of its own?** There are only two directions, so "distinct speeds, directions and starting angles" is read as a distinct combination. Up to four choices share a speed, two each way and on opposite sides of their circles. That is easier to tell apart than many speeds that are close together. No two choices share a starting angle.
- **Is a negative factor a uniform scaling?** Not here. It turns the input by half a turn, which is all that tells two opposite dots apart.
- **Must a person look away before a choice fires again?** No. Following the dot all over again counts as fresh evidence, so a choice repeats like a key that's held down.

## Rules that must always hold
1. I get the choice whose dot I follow, even if I'm a little behind it and the tracker is noisy.
2. It doesn't matter where the tracker thinks I am, or what units it uses: shifting or uniformly scaling all my positions gives the same choice.
3. If I keep still, nothing is selected.
4. If it's nearly a tie between two choices, neither is selected.
5. Nothing that I did before a selection counts toward the next one.
6. No two dots move so alike that following one could be taken for following the other.

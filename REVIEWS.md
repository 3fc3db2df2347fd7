# Reviews

## 2027-01-08, at a3e36c2
**No bug found.**

### What I tried
- 20,000 scripted games, 4,000 in each yard, with eight-way steering, swaps, whips and breaks. There was no panic. No chain passed through a runner in the open yard, no arm overstretched, and no whip lasted much over a second. Every whip bonus went to a tag by the whipped end, during its whip.
- 1,316 breaks in 150 more games, in which the leader stood still soon after each. All rejoined within two seconds.
- Every pair of nearby tiles that arms can't join, in all five yards, from 100 spots on each tile. None counts as a clear line, so I couldn't reach the panic for hands joined through a fixture.
- The built program in a terminal: Friday's opening message at 80 by 24, Ctrl-Z and `fg`, keys in a small window, function keys, bytes that aren't UTF-8, 40,000 keys at once, a hangup and bad options. With 100 keys a second, Monday's bell came after 90.01 seconds.

### For the owner to decide
NOTES.md allows each of these, but a player could feel cheated by them.

1. **A longer chain often earns a smaller whip bonus.** The ticket asks for 10 a child, and more for a longer chain. In one day, whips with chains of 4, 15, 16 and 23 earn 40, 150, 40 and 40, where the ticket gives 40, 150, 160 and 230. After a whip with a chain of 19, the next earns 0. This is the cut in NOTES.md's open question, and it isn't rare. In the scripted games it hit 28% of whip tags, and 40% on Friday, and about a third of Mondays had one. Nothing on screen explains it. Should the cut stay, or should rule 7 leave whips out?
2. **A ring's runners can join the end that didn't close it.** SPEC.md says that they join at the end that caught them. On Monday, stand a chain of 7 on the diagonal from (0, 7) to (6, 1), with runners at (1, 1) and (2, 2), and its leader at (0, 7) running down at 7 tiles a second. Press Space and then Up. The steered end closes the pen at the top fence on the third tick, but both runners join the whipped end, which only slid along the left fence. Should a ring go to the end that closed the gap?
3. **A squeezed runner can jump a long way in one tick.** I saw 8 tiles along the fence, and 5 to get round the shed. It looks like an escape from a sure catch. Jumps of 7 tiles or so came in 3 of the 20,000 games. Should there be a limit?

Two small things about keys:
- With Num Lock off, the number pad's eight directions steer, but its middle key (`ESC [ E`) doesn't stop the leader.
- NOTES.md says that Alt with an arrow does nothing. On a terminal that sends it as Esc and then the arrow, it pauses, since the two can't be told apart.

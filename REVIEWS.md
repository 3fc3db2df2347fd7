# Reviews

## 2027-01-08, at a3e36c2
**No bug found.**

### What I tried
- 20,000 scripted games, 4,000 in each yard, with eight-way steering, swaps, whips and breaks. There was no panic. No chain passed through a runner in the open yard, no arm overstretched, and no whip lasted much over a second. Every whip bonus went to a tag by the whipped end, during its whip.
- 1,316 breaks in 150 more games, in which the leader stood still soon after each. All rejoined within two seconds.
- Every pair of nearby tiles that arms can't join, in all five yards, from 100 spots on each tile. None counts as a clear line, so I couldn't reach the panic for hands joined through a fixture.
- The built program in a terminal: Friday's opening message at 80 by 24, Ctrl-Z and `fg`, keys in a small window, function keys, bytes that aren't UTF-8, 40,000 keys at once, a hangup and bad options. With 100 keys a second, Monday's bell came after 90.01 seconds.

### For the owner to decide
NOTES.md allows each of these, but a player could feel cheated by them.

1. **A longer chain often earns a smaller whip bonus.** The ticket asks for 10 a child, and more for a longer chain. In one day, whips with chains of 4, 15, 16 and 23 earn 40, 150, 40 and 40, where the ticket gives 40, 150, 160 and 230. After a whip with a chain of 19, the next earns 0. This is the cut in NOTES.md's open question, and it isn't rare. In the scripted games it hit 28% of whip tags, and 40% on Friday, and about a third of Mondays had one. Nothing on screen explains it. Should the cut stay, or should rule 7 leave whips out?
2. **A ring's runners can join the end that didn't close it.** SPEC.md says that they join at the end that caught them. On Monday, stand a chain of 7 on the diagonal from (0, 7) to (6, 1), with runners at (1, 1) and (2, 2), and its leader at (0, 7) running down at 7 tiles a second. Press Space and then Up. The steered end closes the pen at the top fence on the third tick, but both runners join the whipped end, which only slid along the left fence. Should a ring go to the end that closed the gap?
3. **A squeezed runner can jump a long way in one tick.** I saw 8 tiles along the fence, and 5 to get round the shed. It looks like an escape from a sure catch. Jumps of 7 tiles or so came in 3 of the 20,000 games. Should there be a limit?

Two small things about keys:
- With Num Lock off, the number pad's eight directions steer, but its middle key (`ESC [ E`) doesn't stop the leader.
- NOTES.md says that Alt with an arrow does nothing. On a terminal that sends it as Esc and then the arrow, it pauses, since the two can't be told apart.

## 2027-01-08, at ee725aa
**One bug found.** It affects how runners roam, and loses no catch or points that were earned.

### Bug: runners who meet block each other, and don't reach their friends
- **Input.** Run `tmp/main --day wednesday --seed 17`, press Enter, and press nothing else.
- **Right answer.** NOTES.md says that runners "go round fixtures to reach their friends". Cy, Ed and Em should pass the end of the railing, where 12 rows are open. The chain is 20 tiles away.
- **What it did.** From 1:25 to 0:53 on the clock, Cy stands at (27, 12), Ed at (28, 11) and Em at (28, 13), in a knot with Fi and Jo. Meanwhile Cy's and Em's friends meet in three places beyond the railing, and go on without them.

Two runners are enough. In a test like "a runner leaves the garden by its open side", start two from different groups, each where the other's friends are staying:

| Yard | They start at | The first, alone | Both, after 60 seconds |
|-|-|-|-|
| Thursday | (30, 10) and (22, 10) | arrives in 4 seconds | face to face in a gate four tiles wide, at (27, 13) and (25, 13) |
| Friday | (31, 10) and (35, 10) | arrives in 12 seconds | at (25, 16) and (26, 16), and the first has never arrived |
| Monday | (25, 10) and (15, 10) | arrives in 4 seconds | face to face in the open, at (21, 10) and (19, 10) |

It's common. With no keys after Enter, and seeds 0 to 199, a runner stood for ten seconds or more, over 7 tiles from their friends and well away from the chain, in 13% of Tuesdays, 29% of Wednesdays, 43% of Thursdays and 80% of Fridays. The longest stand was 45 seconds. With the fixtures taken out, the same classes gave 4%, 16%, 34% and 51%. I didn't measure it with a player who keeps chasing.

It happens on Monday too, so a fix may change the Mondays that are recorded in src/app.tests.

### What else I tried
- 500 games, 100 in each yard, with the same keys before the whip bonus (c504dd8) and now. Everyone was in exactly the same place on every tick, and the chains and the other points matched.
- 4,600 games that mixed chasing with Space on every tick, random keys, long stands and long runs with no key. There was no panic, and no arm overstretched. No break lasted much over four seconds. A whole chain never left a runner uncaught in a pen, and runners only ducked out under a broken one.
- 1,000 games with no keys after Enter, watching the runners.
- The built program: Esc followed at once by each of 11 keys, a paste, focus reports, Ctrl-S, Ctrl-D, `NO_COLOR`, `TERM=dumb`, a window of 600 by 200, the least and greatest seeds, redirected input and output, six seconds under SIGSTOP, and a terminal that reads nothing for 15 seconds.

### For the owner to decide
1. **One runner can hide another for seconds.** Only one name is drawn on a tile, and runners can share one. With `--day friday --seed 21` and no keys after Enter, the top line says `22 to catch`, but 21 show for the first eight seconds, since Ed is under Vi. In one scripted game the last two runners shared a tile for 11 seconds, and in another two did for 18. The picture's tests allow it, and NOTES.md doesn't mention it. Should runners keep to separate tiles, or should a shared one look different?

One small thing about keys: NOTES.md says that Alt with a letter counts as Esc and then that letter. Alt with a capital O doesn't pause, since some terminals begin an arrow that way.

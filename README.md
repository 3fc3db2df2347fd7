# Crack the Chain

Chain tag in your terminal. You lead a line of children that grows with everyone it catches. Catch them all before the bell, on each day from Monday to Friday.

    stet build
    tmp/main             # needs a terminal of at least 80 by 24
    tmp/main --seed 7    # starts the runners in the same places each time

| Key | What it does |
|-|-|
| Arrows or W, A, S, D | Send the leader, whose name is in capitals, running that way |
| 1 to 9 | The same in eight directions, as on a number pad |
| X or 5 | Stand still |
| Space | Swap ends |
| Enter | Start, or go on from a message |
| P or Esc | Pause, and show the rules |
| Q | Quit |

- **Tag** a blue runner with either end, for 100 points. They join at that end.
- **Surround** runners to catch them all at once, in a ring or against the fence. Two earn a bonus of 200, three 600, and five 2,000. They scatter if you charge at them, so circle wide.
- **Crack the whip** by turning and then swapping ends. The old leader swings round at up to twice their speed.
- **Mind the strain.** A hairpin turn breaks a long chain, and it can't catch until the halves rejoin. To go back the way you came, swap ends.
- Each second to spare is worth 10 points.

## What's proved
- A ring catches exactly the runners who are cut off, and no path of side-by-side tiles leads from any of them to the open yard without crossing the chain. Working out which tiles the chain covers, and picking the largest patch as the open yard, are only tested.
- A catch adds the runner at one end and moves nobody else, and a ring's runners all join at the same end. Deciding who is tagged, and which end made a catch, is only tested.
- A grip is only ever broken if it's the most strained and is at the limit, and one does break when any reaches the limit. How turns make strain is only tested.
- A tick of play only adds to the chain's ends, even if it breaks or mends. Nobody is in the chain twice.
- A swap always works during play, and leaves the chain as it was.
- A recess is won exactly when everyone is in the chain. It's over once time is up, and no tick changes anything after that.
- A ring scores 100 for each runner and its bonus, and one ring's bonus is more than that of two smaller rings with the same runners.

Movement, the runners' choices, the week's score, the keys and the screen are only tested. The tests include a scripted player who wins the whole week. Indexes and arithmetic that aren't proved safe are checked as the game runs.

## The code
| In src/ | What it has |
|-|-|
| chain.stet | The order of the line, its grips and its breaks |
| yard.stet | The tiles, and which of them are cut off |
| body.stet, catchers.stet, runner.stet | How everyone moves |
| recess.stet | Catching, the clock and the score |
| app.stet | The days of the week, and pausing |
| view.stet, picture.stet, card.stet | The keys and the screen |

# Notes

## Open questions about the spec
- **Which side of the chain is "the open yard"?** The chain and the fence cut the yard into patches, and the largest is taken to be open. If several tie for largest, they're all open.
- **Which end caught a runner who was surrounded?** The end that's being whipped round, if one is, and otherwise the end that's being steered.
- **What follows a break?** The spec only says where it happens. Here the two halves keep their order, the loose half runs to rejoin, and nobody can be caught until it has.

## Rules that must always hold
1. A runner is surrounded only when the chain and the fence leave them no path to the open yard.
2. A new catcher joins at the end that caught them.
3. A break happens at the most strained grip, and only if that grip is strained to its limit.
4. Nobody in the chain changes places, drops out or is in it twice, whether it breaks or I swap ends.
5. I can swap ends at any moment of play.
6. I win only by catching everyone before the bell, and nothing is caught or scored after it.
7. Surrounding several runners at once is worth more than catching them separately.

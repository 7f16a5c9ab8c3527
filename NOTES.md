# Notes

## Open questions
- **How do players' orders reach the host?** SPEC.md describes only the stream from the host to the teams, so the broker carries nothing the other way.
- **Does an ally's ally share sight?** Taken as no, since a team would otherwise be shown to one that it never agreed to trust.
- **Who may be a spectator?** Even a late stream shows where a base stands, so spectators need a token of their own, which the host hands out.
- **Who may host?** Anyone who can reach the port.

## What must always hold
1. My team never receives the position of an enemy that it can't see, even as the source of an effect that it can.
2. My team is told all that its units and its allies' units can see, and nobody sees through a wall.
3. For each unit, my appearing and disappearing notices alternate, and I hear of it only in between.
4. Once an alliance has ended, my former ally sees nothing more through my units, from before the next event.
5. Spectators get the whole game, in order, and none of it before the delay is up.
6. Nobody follows my team without its token, and nobody but the host changes the game.
7. A player who stops reading doesn't hold up my game.

# Notes

## Open questions
- **How do players' orders reach the host?** SPEC.md describes only the stream from the host to the teams, so the broker carries nothing the other way.
- **Does an ally's ally share sight?** Taken as no, since a team would otherwise be shown to one that it never agreed to trust.
- **Who may be a spectator?** Even a late stream shows where a base stands, so spectators need a token of their own, which the host hands out.
- **Who may host?** Anyone who can reach the port, with no quota. So one client can take every connection, or fill the memory with delayed games, and then whichever game next sends an event is ended. The alternative is a key for hosts, or a quota for each address.
- **Should a live game wait for its spectators' delay?** It does once about 500,000 steps are delayed, even if nobody is watching, so a long delay can freeze it for hours. The alternative is to end the spectators' stream.
- **Does "the full stream" cover a spectator who comes late?** Taken as no. It gets a recap in place of what it missed, and nothing if the host and all other spectators have left, even within the delay. The alternative is to keep whole games, after their hosts have gone.
- **Does timing have to be hidden?** Taken as no. A step takes about 10 microseconds longer with 1,000 units in the fog, and a long hidden move delays what follows it. The alternative is to send notices on a fixed tick.

## What must always hold
1. My team never receives the position of an enemy that it can't see, even as the source of an effect that it can.
2. My team is told all that its units and its allies' units can see, and nobody sees through a wall.
3. For each unit, my appearing and disappearing notices alternate, and I hear of it only in between.
4. Once an alliance has ended, my former ally sees nothing more through my units, from before the next event.
5. Spectators get the whole game, in order, and none of it before the delay is up.
6. Nobody follows my team without its token, and nobody but the host changes the game.
7. A player who stops reading doesn't hold up my game.
8. My team's lines, and their order, depend only on what it can see.
9. Every event that makes sense is accepted and carried out as the host asked, and any other changes nothing.

## Other rules
- The host is the referee. Units may share a tile or stand on a wall, since walls only block sight.
- A step onto the tile where the unit already stands is told to nobody, not even spectators.
- A team that sees an effect's source, but not its tile, is told nothing of it.
- A removed unit's name may be used again, but it can't be an effect's source until then.
- A coordinate over 255 is a `bad_line`, and a smaller one outside the map is `off_map`.
- Once the host has left, a token works only while someone is still connected with it. Spectators who stay get the rest of the game at its own pace.
- A shutdown ends every game, and spectators don't get what was still delayed.
- A client that closes its sending side has left. If a host does so while it's waiting for room, its unanswered events are dropped, and if it had sent many, the broker may take several minutes to notice.
- All games share the broker's memory. When that's nearly used up, a host's next event ends its game with `error full`, and nobody can host or join. That game drops what it had yet to send, and its followers get `error full` in place of `end`. The same may happen to a game whose host leaves at such a time. If memory runs out altogether, or partway through an event, a connection may be reset with no error.

# Notes

## What must always hold
1. My team's notices, and their order, depend only on what it can see and what the host tells it. So it never receives the position of an enemy that it can't see, even as the source of an effect that it can. Timing needn't be hidden.
2. No reply lets a player tell a hidden unit from one that doesn't exist, and no team learns another's orders or what only that team was told.
3. My team is told all that its units and its allies' units can see, with each unit under its true team, and nobody sees through a wall.
4. Once an alliance has ended, my former ally sees nothing more through my units, from before the next event.
5. For each unit, my appearing and disappearing notices alternate, and I hear of it only in between. One that changes sides never seems to die, or to blink out for a team that sees it throughout.
6. Every follower gets its stream in order, with nothing early and no gap, even if it's cut off. `end` means that the stream reached the end of the game, so one who's cut off never gets it.
7. Nobody else holds up my live game: not its spectators' delay, a follower who stops reading, or a player who sends without end. Nor does such a follower end it, except as "The margin on memory" allows.
8. Nobody follows my team without its token, and nobody but the host changes the game.
9. Every event that makes sense is accepted and carried out as the host asked, and any other changes nothing.
10. A finished game that nobody is watching never costs me my live one, whatever it held and whoever is still reading it, except as "The margin on memory" allows.
11. I collect each accepted order once, in order, unless it was withdrawn, and no player can shut out another team's orders. An order is really from the team that it names, and when I collect it, its unit is that team's and its target unit is in that team's sight.
12. A backlog that the broker had room to hold never resets anyone by falling due.

### The margin on memory
Rules 7 and 10 have two exceptions, and either can end a live game that would fit in a fresh broker:
- Followers who are at most 1 MiB behind are kept, however short memory is. Many of them, on different tokens, can together fill a small broker.
- Not all the memory of what gave way is won back. README.md gives the margin: a live game usually has 90 to 97% of a fresh broker's room, and the worst seen was 70%.

## Other rules
- An ally's ally shares no sight.
- The host is the referee. Units may share a tile or stand on a wall, since walls only block sight.
- A step onto the tile where the unit already stands is told to nobody, not even spectators, so it can't overflow their stream.
- A removed unit's name may be used again, but it can't be an effect's source until then.
- A coordinate over 255 is a `bad_line`, and a smaller one outside the map is `off_map`.
- A `give` withdraws an order whose UNIT and TARGET are both that unit, as rule 11 needs. Orders that it withdrew stay withdrawn, even if the unit is given back.
- Part of a line from the host doesn't end its wait for orders.
- A line that's too long gets its reply once it has ended.
- While a player's buffers are full because it isn't reading, its next lines wait.
- A player who stays connected after its last line doesn't keep its token working.
- A shutdown ends every game, and spectators don't get what was still delayed.
- Followers make way only for the notices that an event has made so far, and the most that one more step could need. Those of one stream who are equally far behind are cut off together.
- A follower who has been cut off gets `error too_slow`, even if its game is dropped or ended before it reads that.
- A game that's ended for lack of memory drops what it had yet to send. The same may happen to a game whose host leaves at such a time. If memory runs out altogether, or partway through an event, a connection may be reset with no error.

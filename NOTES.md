# Notes

## What must always hold
1. My team's notices, and their order, depend only on what it can see and what the host tells it. So it never receives the position of an enemy that it can't see, even as the source of an effect that it can. Timing needn't be hidden.
2. No reply lets a player tell a hidden unit from one that doesn't exist, and no team learns another's orders or what only that team was told.
3. My team is told all that its units and its allies' units can see, with each unit under its true team, and nobody sees through a wall.
4. Once an alliance has ended, my former ally sees nothing more through my units, from before the next event.
5. For each unit, my appearing and disappearing notices alternate, and I hear of it only in between. One that changes sides never seems to die, or to blink out for a team that sees it throughout.
6. Every follower gets its stream in order, with nothing early and no gap, even if it's cut off. `end` means that the stream reached the end of the game, so one who's cut off never gets it.
7. Nobody else holds up my live game: not its spectators' delay, a follower who stops reading, or a player who sends without end. Nor does such a follower end it, except as "The margin on memory" allows.
8. Nobody follows my team without its token, and nobody but the host changes the game.
9. Every event that makes sense is accepted and carried out as the host asked, and any other changes nothing.
10. A finished game that nobody is watching never costs me my live one, whatever it held and whoever is still reading it, except as "The margin on memory" allows.
11. I collect each accepted order once, in order, unless it was withdrawn, and no player can shut out another team's orders. An order is really from the team that it names, and when I collect it, its unit is that team's and its target unit is in that team's sight.
12. A backlog that the broker had room to hold never resets anyone by falling due.

### The margin on memory
Rules 7 and 10 have two exceptions, and either can end a live game that would fit in a fresh broker:
- Followers who are at most 1 MiB behind are kept, however short memory is. Many of them, on different tokens, can together fill a small broker.
- Not all the memory of what gave way is won back. README.md gives the margin: a live game usually has 90 to 97% of a fresh broker's room, and the worst seen was 70%.

## Other rules
- An ally's ally shares no sight.
- Spectators need a token of their own. One who comes late gets a recap, and no replay.
- Anyone may host, with no quota, since the broker is for a trusted network.
- Part of a line from the host doesn't end its wait for orders.
- A line that's too long gets its reply once it has ended.
- While a player's buffers are full because it isn't reading, its next lines wait.
- After a player's last line, the broker closes its own side, and ignores input until the player closes or is silent for a minute. That doesn't keep its token working.
- The host is the referee. Units may share a tile or stand on a wall, since walls only block sight.
- A step onto the tile where the unit already stands is told to nobody, not even spectators, so it can't overflow their stream.
- A `give` withdraws an order whose UNIT and TARGET are both that unit, though other orders aimed at it keep waiting. Rule 11 needs that.
- Orders that a `give` withdrew stay withdrawn, even if the unit is given back.
- A team that sees an effect's source, but not its tile, is told nothing of it.
- A removed unit's name may be used again, but it can't be an effect's source until then.
- A coordinate over 255 is a `bad_line`, and a smaller one outside the map is `off_map`.
- The spectators' stream overflows if they should hear of an event while 128 MiB of it isn't due yet. That event and all later ones are left out, and the stream ends with `error overflow` when that event would have been due. From then on, that line is all that a newcomer gets, for as long as the token works.
- The spectators' token works at least until their last line is due. Apart from that, once the host has left, a token works only while someone is still connected with it, and then its memory is given back.
- A shutdown ends every game, and spectators don't get what was still delayed.
- A client that closes its sending side has left.
- Finished games also make way for the most that an event could need, which is taken as 400 MB for the largest. Followers only make way for the notices that it has made so far, and the most that one more step could need.
- A spectator who has been cut off doesn't count as watching a finished game when memory is short.
- Followers of one stream who are equally far behind are cut off together.
- A follower who has been cut off gets `error too_slow`, even if its game is dropped or ended before it reads that.
- A game that's ended for lack of memory drops what it had yet to send. The same may happen to a game whose host leaves at such a time. If memory runs out altogether, or partway through an event, a connection may be reset with no error.
- Orders never use the last of the memory, since that would end games. A player whose order would be accepted within 4 MiB of that point, once finished games and slow followers have given way, gets `error full`, and is disconnected.

# Reviews

## 2027-01-08, of d76fa44
Two bugs. Both break NOTES.md's rule 10, "A finished game that nobody is watching never costs me my live one", and both need a broker that's short of memory. I found no leak through the fog, no wrong notice, and no order collected twice or for the wrong team.

Below, a *game* opens with `host 2 1 DELAY a` and the row `..`. Its *spawn* is `spawn a a k 0,0 1`, its *moves* are `move a 1,0` and `move a 0,0` in turn, and a *long tell* is `tell * ` and 1,000 `z`s. A *finished game* had a delay of 86400 and no followers, and its host has left. Hosts read all their replies.

### Bug 1. After a pause, a live game with no spectator is reset, while finished games keep their memory
**Input.** Run the broker with `STET_MEMORY=64M`.
1. Leave 50 finished games of 1,000 long tells each.
2. Start a game with a delay of 8, and send the spawn and 120,000 moves, which is under a quarter of the spectators' limit. Each gets `ok`. A player joins, and no spectator does.
3. The host pauses for 9 seconds, and sends `move a 1,0`.

**Right answer.** The host gets `ok`, and the player gets the move, as they do without step 1, or with a spectator connected. README.md says that games with no host and no spectator are dropped "before any client is refused or any other game is ended".

**What it did.** The host's connection was reset with no error, and the player got `end`, as if the game were over. The last finished game's token still worked afterward.

**Also seen:**
- The same happens at `128M` (100 finished games, 300,000 moves), `256M` (200, and 524,000) and `512M` (400, and 524,000). I ran the first two without the finished games too, and they got `ok`.
- Spectators lose the ending in the same way. After step 2, let the host leave 5 seconds later, and join with the spectators' token 4 seconds after that. `end` isn't due yet, so that should give a recap, and does without step 1. It was reset, in three tries out of three.
- With 170,000 moves at `64M`, the host or that spectator is reset even with no finished game. NOTES.md allows a reset when memory runs out, but the same game plays on if a spectator is connected.

### Bug 2. Finished games still cost a live one its room after they've been dropped
**Input.** Run the broker with `STET_MEMORY=64M`.
1. Leave 300 finished games of the spawn and 1,000 moves each.
2. Start a game with a delay of 86400, and send the spawn and then long tells, one at a time, until one is refused.

**Right answer.** About 38,000 get `ok`, as on a fresh broker (38,281), by rule 10 and the same sentence of README.md.

**What it did.** After 24,520, the host got `error full` and its game was ended. So a game of 30,000 long tells is lost only because of games that nobody was watching. The last of their tokens got `error bad_token` by then. The same game, started again half a second later, got to 37,999.

**Also seen.** The more finished games there are, the worse it is. The live game ended after 21,651 long tells with 2,000 finished games of 100 moves, and after 16,384 with 20,000 that had no events. With 50 of 5,000 moves it got to 34,352. Waiting a millisecond between tells made no difference. A live game of moves is hit too: 10,000 finished games of one spawn ended it after 164,352 moves, against 247,670.

### For the owner to decide
These look deliberate, or are named in README.md or NOTES.md, but could hurt a user.
1. **Short lines cut a reader off long before 16 MiB.** A player that stopped reading during 400,000 moves, which are 4.4 MB in all, got `error too_slow`. Each event counts 64 bytes more than its lines. README.md didn't say so, and now does. Is that the limit that you want?
2. **A player who's cut off can't tell whether its order was accepted.** A player 12,000 long tells behind sent `order ? ? buy`, read 2,000 lines and stalled while 20,000 more were sent. The host collected the order, but the player got `error too_slow` and no `ok`. If it joins again and repeats the order, it buys twice.
3. **A host that closes without reading its replies loses events, and followers still get `end`.** One sent 5,000 `tell`s and closed at once, and its spectator got 754 and `end`. All 5,000 arrive if it closes only its sending side and reads on. Followers also get `end` when the broker ends a host's connection for `idle`, so they can't tell a finished game from a broken one.
4. **A player who pauses for over a minute after the host has left can lose the ending.** With 300 long tells unread, one waited 70 seconds, sent an order and then read. It got 128 of them and a reset. NOTES.md gives that minute, but README.md promises the rest and `end` "even if you're still sending".

### What else I tried
All of it on the built broker, over real sockets.
- 400 random games against a model of my own, with its own geometry: every event and refusal, gives among allies, long moves in crowds, orders and their withdrawal, late joiners, and names such as `spectators`, `ok` and `-`. Every line matched.
- Odd text: lines of 1,024 to 1,028 bytes, whole and in pieces, CR LF, bad UTF-8, Unicode spaces, huge and signed numbers, HTTP in a label, and bad openings and tokens.
- Real time: half lines and slow typing across the minute's timeout, a wait of 130 seconds for orders, a delay of 125 seconds, and slow readers after the host has left.
- Load: 200 connections flooding one team's orders (another team's turn took 21 ms at most), 60,000 finished games, and a whole backlog falling due at once. In a game of 1,000 units, moves of 9 steps ran at 8,000 steps a second, against 28,000 or more for 1, 8 and 64.
- A shutdown with delayed lines and a waiting host, and an old token after a restart.

# Reviews

## 2027-01-08, of d76fa44
Two bugs. Both break NOTES.md's rule 10, "A finished game that nobody is watching never costs me my live one", and both need a broker that's short of memory. I found no leak through the fog, no wrong notice, and no order collected twice or for the wrong team.

Below, a *game* opens with `host 2 1 DELAY a` and the row `..`. Its *spawn* is `spawn a a k 0,0 1`, its *moves* are `move a 1,0` and `move a 0,0` in turn, and a *long tell* is `tell * ` and 1,000 `z`s. A *finished game* had a delay of 86400 and no followers, and its host has left. Hosts read all their replies.

### Bug 1. After a pause, a live game with no spectator is reset, while finished games keep their memory
**Input.** Run the broker with `STET_MEMORY=64M`.
1. Leave 50 finished games of 1,000 long tells each.
2. Start a game with a delay of 8, and send the spawn and 120,000 moves, which is under a quarter of the spectators' limit. Each gets `ok`. A player joins, and no spectator does.
3. The host pauses for 9 seconds, and sends `move a 1,0`.

**Right answer.** The host gets `ok`, and the player gets the move, as they do without step 1, or with a spectator connected. README.md says that games with no host and no spectator are dropped "before any client is refused or any other game is ended".

**What it did.** The host's connection was reset with no error, and the player got `end`, as if the game were over. The last finished game's token still worked afterward.

**Also seen:**
- The same happens at `128M` (100 finished games, 300,000 moves), `256M` (200, and 524,000) and `512M` (400, and 524,000). I ran the first two without the finished games too, and they got `ok`.
- Spectators lose the ending in the same way. After step 2, let the host leave 5 seconds later, and join with the spectators' token 4 seconds after that. `end` isn't due yet, so that should give a recap, and does without step 1. It was reset, in three tries out of three.
- With 170,000 moves at `64M`, the host or that spectator is reset even with no finished game. NOTES.md allows a reset when memory runs out, but the same game plays on if a spectator is connected.

### Bug 2. Finished games still cost a live one its room after they've been dropped
**Input.** Run the broker with `STET_MEMORY=64M`.
1. Leave 300 finished games of the spawn and 1,000 moves each.
2. Start a game with a delay of 86400, and send the spawn and then long tells, one at a time, until one is refused.

**Right answer.** About 38,000 get `ok`, as on a fresh broker (38,281), by rule 10 and the same sentence of README.md.

**What it did.** After 24,520, the host got `error full` and its game was ended. So a game of 30,000 long tells is lost only because of games that nobody was watching. The last of their tokens got `error bad_token` by then. The same game, started again half a second later, got to 37,999.

**Also seen.** The more finished games there are, the worse it is. The live game ended after 21,651 long tells with 2,000 finished games of 100 moves, and after 16,384 with 20,000 that had no events. With 50 of 5,000 moves it got to 34,352. Waiting a millisecond between tells made no difference. A live game of moves is hit too: 10,000 finished games of one spawn ended it after 164,352 moves, against 247,670.

### For the owner to decide
These look deliberate, or are named in README.md or NOTES.md, but could hurt a user.
1. **Short lines cut a reader off long before 16 MiB.** A player that stopped reading during 400,000 moves, which are 4.4 MB in all, got `error too_slow`. Each event counts 64 bytes more than its lines. README.md didn't say so, and now does. Is that the limit that you want?
2. **A player who's cut off can't tell whether its order was accepted.** A player 12,000 long tells behind sent `order ? ? buy`, read 2,000 lines and stalled while 20,000 more were sent. The host collected the order, but the player got `error too_slow` and no `ok`. If it joins again and repeats the order, it buys twice.
3. **A host that closes without reading its replies loses events, and followers still get `end`.** One sent 5,000 `tell`s and closed at once, and its spectator got 754 and `end`. All 5,000 arrive if it closes only its sending side and reads on. Followers also get `end` when the broker ends a host's connection for `idle`, so they can't tell a finished game from a broken one.
4. **A player who pauses for over a minute after the host has left can lose the ending.** With 300 long tells unread, one waited 70 seconds, sent an order and then read. It got 128 of them and a reset. NOTES.md gives that minute, but README.md promises the rest and `end` "even if you're still sending".

### What else I tried
All of it on the built broker, over real sockets.
- 400 random games against a model of my own, with its own geometry: every event and refusal, gives among allies, long moves in crowds, orders and their withdrawal, late joiners, and names such as `spectators`, `ok` and `-`. Every line matched.
- Odd text: lines of 1,024 to 1,028 bytes, whole and in pieces, CR LF, bad UTF-8, Unicode spaces, huge and signed numbers, HTTP in a label, and bad openings and tokens.
- Real time: half lines and slow typing across the minute's timeout, a wait of 130 seconds for orders, a delay of 125 seconds, and slow readers after the host has left.
- Load: 200 connections flooding one team's orders (another team's turn took 21 ms at most), 60,000 finished games, and a whole backlog falling due at once. In a game of 1,000 units, moves of 9 steps ran at 8,000 steps a second, against 28,000 or more for 1, 8 and 64.
- A shutdown with delayed lines and a waiting host, and an old token after a restart.

## 2027-01-08, second review, of b431248
Three more bugs, numbered on from those above. Bug 4 needs no shortage of memory. I found no leak through the fog and no wrong notice. The code hasn't changed since the review above, so I didn't try its two bugs again, and I use its terms. A follower *stalls* when it stays connected and stops reading.

### Bug 3. A finished game's stalled players cost a live game its life
**Input.** Run the broker with `STET_MEMORY=64M`.
1. Start the live game with `host 2 1 0 a b c d` and `..`. Send `ally a b`, `ally a c`, `spawn uN d k 1,0 0` for 999 values of N, and `spawn s a k 0,0 0`.
2. Start another with `host 2 1 0 a b` and `..`. A player joins each of its teams, and stalls. Its host sends 15,000 long tells, and leaves.
3. Half a second later, a player joins the live game's team d. That game's host sends `move s` and then ` 1,0 0,0` 16 times, as one line.

**Right answer.** The host gets `ok`, and its player gets the move, as they do without step 2, or if the stalled players have left. README.md says that games with no host and no spectator are dropped before "any other game is ended". NOTES.md lets such a game's players go last, but doesn't put them ahead of a live game.

**What it did.** The live host was reset with no error, and its player got `end` and nothing of the move, in three tries out of three. The finished game was kept: both of its players could still read all 15,000 tells and `end`.

**Also seen.** The same happens at `128M` with 4 stalled teams and a move of 16 steps in a game of 16 teams, and at `512M` with 12 stalled teams and a move of 64. Each got `ok` without the finished game.

### Bug 4. A stalled spectator slows its game by hundreds of times, and other games with it
**Input.** Run the broker with no memory limit.
1. Start a game with a delay of 10, and send the spawn. A spectator joins, and stalls.
2. Send 8,000 long tells, wait a second, send 400,000 moves, and wait 11 seconds.
3. Send `move a 0,0` 1,000 times, one at a time. The unit is already there, as when a host reports where its 1,000 units stand while the game is paused.

**Right answer.** The 1,000 `ok`s take under 0.1 seconds, as they do if the spectator reads or there's none. Rule 7 says that a game never waits for its spectators or their delay, and README.md says so too.

**What it did.** They took 27 seconds, in two tries out of two. In a run of 500, a round trip in an unrelated game took about 20 ms all the while, against 0.4 ms at worst with a spectator that reads.

**Also seen.** Refused events do the same: 500 of `remove nobody` took 18 seconds. 1,000 long tells in step 2 are enough. With 100,000 moves, step 3 took 4 seconds. It was fast again after one `tell`.

### Bug 5. A player who's behind and has sent an order is reset, where it should get `error full`
**Input.** Run the broker with `STET_MEMORY=64M`.
1. Start a game with a delay of 86400. A player joins, and stalls while the host sends 12,000 long tells.
2. The player sends `order ? ? x`, reads 5,000 lines, and stalls again.
3. The host sends `effect 0,0 ? ` and 1,000 `z`s until it gets `error full`. The player then reads on.

**Right answer.** Some more tells and `error full`, as the player gets if it sent no order. NOTES.md says that such a game's "followers get `error full` in place of `end`". It allows a reset only when memory runs out altogether, or partway through an event.

**What it did.** The player got some more tells and a reset, with no error, in three tries out of three. The game is lost either way, but this player isn't told why.

### For the owner to decide
NOTES.md allows each of these, but they could hurt a user.
1. **One game that fills the memory ends all the others, and can then lock everyone out.** At `64M`, one game with a delay of 86400 sent about 38,000 long tells, beside ten empty games. All ten got `error full` before it did, each for a `remove nobody` that would have been refused anyway. In another run the large game paused at that point. Five seconds later, `host` and `join` still got `error full`. Should the largest game be the one to go?
2. **A follower can end a live game just by not reading.** With a delay of 1 and one stalled spectator, the host got `error full` after about 41,000 long tells at `64M`, and 84,000 at `128M`. With a spectator that reads, all 110,000 got `ok`. At `64M`, four stalled players on four teams ended a game after about 10,500. Should they get `error too_slow` first?
3. **One long move can drop finished games from a broker that's nearly empty.** At `512M`, with 6 MB in use, a game of 1,000 units and 16 teams sent a move of 64 steps for a unit that didn't exist. A finished game of one `tell`, with an hour of its delay left, then gave `error bad_token`. So it did at `256M` with 500 units, and at `64M` with 250 units and 8 teams. README.md says only that this happens "when memory is short".
4. **The largest event needs more than the 300 MB that README.md gives, if that's taken as a limit to set.** It reset its host at `320M` and below, and its players got `end`. It worked at `384M`. Another game played on throughout, and the broker never died.

### What else I tried
All of it on the built broker, over real sockets.
- Crowds: with 100 spectators a game ran at 32,000 events a second, and with 1,000 at 3,800, against 111,000 with none. Sixty hosts made long moves at once, and all got `ok`.
- Players who flood the broker, before and after their `end`. Two of them are enough to bring another game's round trip from 0.05 ms to 1 ms, but 200 made it 20 ms at worst.
- A player with half a line pending, behind a host that doesn't wait for replies, for up to 290 MB. It was never cut off.
- Real time: orders that were always split across packets for 150 seconds, half a line from a player who was 110 seconds behind, and followers who read 5 or 20 KB a second for five minutes after the host had left. All got every line. Followers who stalled for 70 seconds or more with 1 MB unread were reset, as README.md says.
- 8,000 short games in 150 seconds, five at a time, with hosts that reset or left during `orders`, and 20 followers who joined, sent broken lines and left at random. Notices alternated, nobody was reset, nothing was logged, and memory stayed at about 12 MB.
- A host that closes its sending side during long moves, a shutdown with a player far behind, and bad and IPv6 values of `--listen`.

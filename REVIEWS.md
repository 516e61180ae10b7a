# Reviews

## 2027-01-07, of 798e8c2
**No bug found.**

### What I tried
All of it was on the built server, over real sockets.
- **The rules.** I played 400 random games of 2 to 5 people against a model of my own, which reads only the printed boards. All 14,482 turns and 72,416 refused moves agreed, as did the scores and winners. No board passed 80 columns.
- **Bots.** Over 60 seeds, 158 first-day moves were each the best by the rule in NOTES.md. With 1,000 rooms of four bots, they moved in 1.3 to 2.2 s, and people were answered within 40 ms. A client flooding blank lines, `look` or one endless line didn't slow 100 such rooms.
- **Odd lines.** Stray carriage returns, tabs, form feeds, bad UTF-8, lines of 256 and 257 bytes, a line ending split in two, huge place numbers, first lines that resemble HTTP, a half-closed connection, and commands after `quit`.
- **Time.** Turns ran out at 3 minutes, and clients outside a room were closed at 10. Seated players who stopped halfway through a line kept their seats, and could finish it 11 minutes later. I didn't wait out the hour of silence.
- **Slow readers.** A player who stopped reading lost their seat in 61 s. One who read 2,000 bytes a second kept up with four strangers who joined, talked, started games and left for 150 s. A shutdown said goodbye to a seated player.

### For the owner to decide
Each of these follows the rules as written, but could hurt a player. The worst is first.
1. **One stranger can fill the server.** With 256 descriptors, 159 connections from one address each joined a room, and took every place that was left. A newcomer from another address got "The market is full". A blank line each hour is enough to keep a place. Should one address have a limit?
2. **A stranger who knows a room's name can spoil it, and can't be sent away.** Ann waits in `tea`, and Mal sends `join tea mal` and `start`. Her friend then gets "That room is in the middle of a game." Or Mal keeps joining and leaving, which uses up the room's joins: her friend was refused 10 times out of 10. Mal can also dismiss her bots. All she can do is move to another room. Is that enough?
3. **Talk can look like someone else's.** Ann types `say ok`, 68 spaces and `bob says: I give up`. It's sent as one line under her name, but column 81 is where "bob says" begins, so an 80-column terminal would wrap it into a line of its own. The line separator U+2028 and the direction mark U+202E are passed on too. The ticket asks for inner spaces and unbroken lines. Is this fair bluffing?
4. **A flooder can delay other people's talk.** Just after Mal used up the room's limit, Ann, who had just joined, was refused her first line, of 41 characters. Her own allowance starts empty, so she has to wait a second or two. This bears on the open question in NOTES.md.
5. **With `--seed`, a player needn't know the seed to learn every secret.** I joined a second room under both names and copied the moves, which showed my rival's cards and relatives. Should README.md say not to use it for real games? I didn't try to work out a random seed from a deal.

## 2027-01-07, second review, of 579f39b
**No bug found.** The code is the same as in the review above, so I looked where that one didn't.

### What I tried
All of it was on the built server, over real sockets.
- **The hour of silence, in real time.** I watched 19 clients for 112 minutes. In the ticket's case 8, Bob was closed at 60 minutes and Ann at 110. Silent players kept their seats through their games, and for just an hour after. A blank, refused or overlong line restarted the hour, but part of a line didn't.
- **Bots, through whole games.** In 159 games of 2 to 5 players, with talk and 93 departures, all 3,269 bot moves matched a model of my own. Of those, 2,418 came after the first day, and 1,995 had a rival's stool on the board. Each game read just as it did with people in the bots' seats.
- **Talk.** Every Unicode code point but the line feed, at both ends of a `say`, was heard, trimmed or refused as the ticket says. Talk sent just before hanging up was heard, and a move cut off by a closed or reset connection wasn't played.
- **The deal.** In 4,000 two-player and 4,000 five-player games without `--seed`, no opening board came twice, and no seat was favored in places or in wins when everyone only discarded.
- **Long use.** After 3,000 games on one pair of connections, and 60,000 connections that each dropped a game with a bot, the server held under 4 MB. Fifty clients who flooded it with new rooms and games didn't make 100 rooms of bots late.
- **The process.** A game went on after the server was suspended for 15 s. On a full server, newcomers displaced only clients who had sent nothing. A shutdown said goodbye to those partway through a line. Bad options exit with 2.

I didn't try a link that really loses packets, a limit on the process's memory, or working out a random seed.

### For the owner to decide
These are in addition to the five above. The worst is first.
1. **A player who walks away costs the others 3 minutes on every turn.** Ann was silent through a game with one bot. She ran out of time 9 times, and the game took 27 minutes. Five players have about 12 turns each, so that would be 35 minutes. Nobody can remove such a player, and between games they're dealt in again. Should two or three missed turns cost the seat, or shorten the wait?
2. **A dropped connection is final.** Bob's connection closed in a game of three, and he at once typed `join tea bob` on a new one. He got "That room is in the middle of a game.", so he can't even tell his friends what happened. NOTES.md means this. Is it too hard on someone with a poor link?
3. **A move sent twice can be played on a board that its player hasn't seen.** Whoever ends a day may also open the next, as Bob did in 7 of 12 two-player games. With `--seed 3`, both discarded the first card listed until Bob sent the day's eighth move, `discard invite`, twice. The repeat used up his first turn of day 2. Within a day, it would be refused as out of turn.
4. **Bots are late on a server with thousands of games.** When a bot's turn began in every room at once, one begun just after them took 2.6 s with 1,500 rooms, 3.4 s with 2,500 and 13 s with 14,000. People were still answered within 0.6 s. The rule of "1 to 3 seconds" has no exception, but the only load that was asked for is 100 rooms, so I don't count it as a bug. Should the rule name a load?
5. **A long paste is heard with gaps.** Ann sent 100 lines of talk at once, most of 74 characters and every tenth of 9. Bob heard the first 76, and then only the 81st and 91st, with no sign that any were missing. Ann got 22 refusals. This bears on the open question in NOTES.md.

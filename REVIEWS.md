# Reviews

## 2027-01-07, of 798e8c2
**No bug found.**

### What I tried
All of it was on the built server, over real sockets.
- **The rules.** I played 400 random games of 2 to 5 people against a model of my own, which reads only the printed boards. All 14,482 turns and 72,416 refused moves agreed, as did the scores and winners. No board passed 80 columns.
- **Bots.** Over 60 seeds, 158 first-day moves were each the best by the rule in NOTES.md. With 1,000 rooms of four bots, they moved in 1.3 to 2.2 s, and people were answered within 40 ms. A client flooding blank lines, `look` or one endless line didn't slow 100 such rooms.
- **Odd lines.** Stray carriage returns, tabs, form feeds, bad UTF-8, lines of 256 and 257 bytes, a line ending split in two, huge place numbers, first lines that resemble HTTP, a half-closed connection, and commands after `quit`.
- **Time.** Turns ran out at 3 minutes, and clients outside a room were closed at 10. Seated players who stopped halfway through a line kept their seats, and could finish it 11 minutes later. I didn't wait out the hour of silence.
- **Slow readers.** A player who stopped reading lost their seat in 61 s. One who read 2,000 bytes a second kept up with four strangers who joined, talked, started games and left for 150 s. A shutdown said goodbye to a seated player.

### For the owner to decide
Each of these follows the rules as written, but could hurt a player. The worst is first.
1. **One stranger can fill the server.** With 256 descriptors, 159 connections from one address each joined a room, and took every place that was left. A newcomer from another address got "The market is full". A blank line each hour is enough to keep a place. Should one address have a limit?
2. **A stranger who knows a room's name can spoil it, and can't be sent away.** Ann waits in `tea`, and Mal sends `join tea mal` and `start`. Her friend then gets "That room is in the middle of a game." Or Mal keeps joining and leaving, which uses up the room's joins: her friend was refused 10 times out of 10. Mal can also dismiss her bots. All she can do is move to another room. Is that enough?
3. **Talk can look like someone else's.** Ann types `say ok`, 68 spaces and `bob says: I give up`. It's sent as one line under her name, but column 81 is where "bob says" begins, so an 80-column terminal would wrap it into a line of its own. The line separator U+2028 and the direction mark U+202E are passed on too. The ticket asks for inner spaces and unbroken lines. Is this fair bluffing?
4. **A flooder can delay other people's talk.** Just after Mal used up the room's limit, Ann, who had just joined, was refused her first line, of 41 characters. Her own allowance starts empty, so she has to wait a second or two. This bears on the open question in NOTES.md.
5. **With `--seed`, a player needn't know the seed to learn every secret.** I joined a second room under both names and copied the moves, which showed my rival's cards and relatives. Should README.md say not to use it for real games? I didn't try to work out a random seed from a deal.

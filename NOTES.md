# Notes

## Open questions
- **Is `discard swap` the same move as `swap`?** The ticket on repeats says "the same card, used or discarded". I take that to mean used both times or discarded both times, since one line can't be an accidental copy of the other. So these two differ, as do `invite mei tao` and `invite tao mei`.

## Rules that must always hold
1. Every unserved customer stands in exactly one place in one queue, and nobody is served twice.
2. A parent and child are never separated. A move that would separate them is refused whole: it costs no card and no turn, and changes nothing.
3. Customers buy their most preferred dumpling that's still in stock at the cart they reach, and a cart never sells what it hasn't got.
4. I score for each of my satisfied relatives, once, and for nobody else.
5. Nobody is shown my cards, who my waiting relatives are, or who my stool is for.
6. Only the player whose turn it is can move, and only with a card in their hand.
7. A player who leaves or falls silent can't hold up the game for good.
8. Nobody can get me cut off by having the server send me more than I can read.
9. A connection that sends nothing can't keep its place on the server for good, unless other people keep starting games in its room.
10. I'm never cut off for silence during a game, or within an hour after it if I stay in its room.
11. No line of a board is wider than 80 columns.
12. A bot never cheats: its move depends only on what its own board shows, and its secrets are kept as mine are.
13. A bot always makes a legal move, and never holds up a game.
14. No room or game outlasts the last person in it.
15. What I say is heard only in my room, as I typed it and under my name.
16. Talking changes nothing in a game: it costs no card and no turn, and neither shortens nor lengthens anyone's time to move.
17. A player who sends nothing all game costs the others one full turn's time, and 20 seconds for each turn after it. Anyone who hasn't run out of time has the full 3 minutes.
18. A move that I send twice in one go is played once.
19. What I say reaches others as one line under my name, with no character that breaks the line or overrides its direction.

## Other rules
- A name, for a room or a player, is 1 to 12 letters or digits. Case is ignored everywhere, but what's said keeps its capitals.
- This is a game among friends, with no passwords and no prizes. Anyone who knows a room's name may join it and start its game. The secrets needn't withstand a determined cheat, so a game comes from one 63-bit seed, by a generator that isn't cryptographic.
- No person can be sent out of a room, and one address has no limit of its own on rooms or seats.
- Players, bots included, take turns in the order that they joined, and each opens one day. Tied players share the win.
- A room can't be joined during a game, and stays open for another afterward.
- A room takes 20 joins at once, and then one a second. It refuses the rest. Seating a bot counts as a join.
- Between games, any person in a room may seat a bot or dismiss one. Seating one is refused just as a join would be, in the same words. Any word that isn't a bot's name there, even one that couldn't be a name, gets the same refusal from `dismiss`.
- Every "Here:" list marks its bots. They stay for the next game, never start one, and are never closed for silence.
- Between games, a person who joins a full room takes the place of its newest bot, and goes last in the order. Only those already there hear that it gives up its seat. A join that's refused removes no bot.
- A bot is dealt what a person in its seat would be, its turns are reported in the same words, and it can win. It moves 1 to 3 seconds after its turn begins, and that time starts again if someone leaves. With more than 100 rooms playing, it may be late.
- For each legal move, a bot works out the rest of the day as if everyone only discarded afterward, and nobody came for any rival's stool. It chooses the most points for its own relatives, then the fewest for all other customers, and then a discard: of a swap if it has one, else a save, else an invite. The same board always gives the same move.
- With 100 rooms that each have four bots playing, people's commands are answered within a second.
- Everyone starts with one card of each kind. Hands carry over between days, but stools don't.
- A day's crowd is a family for each player, one that's nobody's, and six strangers who start ahead of the crossing. A family is a parent, a child and two who stand alone.
- Cart A sells pork, lamb and chive, and cart B shrimp, taro and chive. Chive is nobody's first choice.
- Which cart a queue leads to right now is shown. What nobody is sure of is when the tails will be swapped.
- A saved place is a stool behind the crossing, for a customer whom only its player knows. That customer stays in their own place until the stool reaches a cart.
- A friend is a customer in the same club, who is already in one of the queues.
- A card that moves a parent doesn't bring the child along, so it's refused. Only a swap takes them to the other cart.
- A player may discard a card instead of using one, since a hand can have no legal move.
- A tail that's swapped onto a queue of fewer than three walks up to its end, and in such a queue a stool goes at the back.
- Cart A serves before cart B. A parent and child are served in one turn, the parent first. A customer who finds nothing they like leaves hungry.
- A customer may have several stools. One whose guest has been served already wastes its cart's turn.
- A relative is revealed when they're served, or when the day ends.
- The room is told which card is played or discarded. It sees who a stool was for when they come over to it.
- An invitation that would leave everyone where they are is refused.
- A player who hasn't moved in 3 minutes, or in 20 seconds if they're away, is out of time and discards a card. That may come up to a second or so late. Either time starts again if someone leaves.
- A person who has run out of time is away until they make a move that's accepted, or type `look`, on their own turn or another's. No other line brings them back. After `look`, a turn's 3 minutes count from the same moment as its 20 seconds did. An away player keeps their seat and can win. Nobody is away when a game starts, and a bot never is.
- A board that tells an away player "Your turn." is followed by one line, for them alone: "You have 20 seconds. For the full 3 minutes, type: look".
- If the game's last move was typed by me less than 2 seconds ago, the same move from me gets "No: You've just made that move. Try again in a few seconds." That's the same use or discard of the same card, with the same customers in the same order and the same place, however it's capitalized or spaced. Every other refusal comes first. Neither a refused repeat nor someone's leaving changes the 2 seconds. Bots' moves, and discards for running out of time, are never refused for this.
- Leaving or losing the connection gives up the seat for good, and any chance of winning. The relatives stay in line. If only one player remains, and is a person, they win at once. If only bots remain, any game ends and the room closes, bots and all.
- A board's line of scores that would pass 80 columns is broken after the last comma that fits, and goes on in the next line, indented by two spaces. Messages outside the board aren't broken.
- Any person in a room may `say TEXT` at any time. Every person there, the speaker included, hears one line, "ann says: TEXT", with no board after it, and all hear the talk in the same order. It isn't kept for those who join later. Bots neither talk nor listen.
- The text is the rest of the line, without the spaces and tabs at its ends or the carriage return of a line's ending. `say` is refused, in this order, with no text, with text that isn't UTF-8 or has a control character (U+0000 to U+001F, or U+007F to U+009F, so an inner tab too) or one from U+2028 to U+202E or U+2066 to U+2069, outside a room, and over the limit on talk.
- A room takes 6,000 bytes of talk at once, and then 200 a second, counted as they're heard. Beyond that, each person has 30 bytes a second of their own from when they join, and can save up 300, so nobody can be shouted down. A line that fits in neither gets "No: That's too much talk at once. Try again in a few seconds." Someone with no other person in their room has no limit.
- A refusal begins with "No:", and only its player is told.
- An unknown line, or one over 256 bytes, is refused. A connection is closed, with none of its later lines run, if it sends a line over 256 bytes before its first command, or opens with HTTP, TLS or STUN.
- A client who has stopped reading is closed, and loses their seat, within two minutes of when the server can send them no more.
- A connection is closed after 10 minutes of silence outside a room, or an hour in a room with no game going on, which hears that it leaves. The hour counts from its last whole line, even a blank or refused one, or from the end of the room's last game if that's later, even a game in which it typed nothing. Hearing others talk, or come and go, bots included, doesn't restart it.

# Notes

## Rules that must always hold
1. Every unserved customer stands in exactly one place in one queue, and nobody is served twice.
2. A parent and child are never separated. A move that would separate them is refused whole: it costs no card and no turn, and changes nothing.
3. Customers buy their most preferred dumpling that's still in stock at the cart they reach, and a cart never sells what it hasn't got.
4. I score for each of my satisfied relatives, once, and for nobody else.
5. Nobody is shown another player's cards, who their waiting relatives are, or who their stool is for, whether that player is a person or a bot.
6. Only the player whose turn it is can move, and only with a card in their hand.
7. A move that I send twice in one go is played once.
8. Nobody holds up a game for good, by leaving or by falling silent. A player who sends nothing all game costs the others one full turn's time, and 20 seconds for each turn after it. Anyone who hasn't run out of time has the full 3 minutes.
9. A bot always makes a legal move, never holds up a game, and never cheats: its move depends only on what its own board shows.
10. No room or game outlasts the last person in it.
11. Nobody can get me cut off by having the server send me more than I can read.
12. A connection that sends nothing can't keep its place on the server for good, unless other people keep starting games in its room. But I'm never cut off for silence during a game, or within an hour after it if I stay in its room.
13. No line of a board is wider than 80 columns.
14. What I say is heard only in my room, as I typed it, and as one line under my name, with no character that breaks the line or overrides its direction.
15. Talking changes nothing in a game: it costs no card and no turn, and neither shortens nor lengthens anyone's time to move.

## Other rules
These are the ones that neither SPEC.md nor README.md gives.

### Lines and connections
- Case is ignored everywhere, but what's said keeps its capitals.
- A refusal begins with "No:", and only its player is told.
- An unknown line, or one over 256 bytes, is refused. A connection is closed, with none of its later lines run, if it sends a line over 256 bytes before its first command, or opens with HTTP, TLS or STUN.
- A client who has stopped reading is closed, and loses their seat, within two minutes of when the server can send them no more.
- The hour of silence counts from a client's last whole line, even a blank or refused one, or from the end of the room's last game if that's later, even a game in which it typed nothing. Hearing others talk, or come and go, bots included, doesn't restart it. When it runs out, the room hears that the client leaves.

### Rooms
- A name, for a room or a player, is 1 to 12 letters or digits.
- Anyone who knows a room's name may join it, except during a game. The room stays open for another game afterward.
- A room takes 20 joins at once, and then one a second. It refuses the rest. Seating a bot counts as a join, and is refused just as one would be, in the same words.
- Any word that isn't a bot's name in the room, even one that couldn't be a name, gets the same refusal from `dismiss`.
- Every "Here:" list marks its bots. They never start a game, and are never closed for silence.
- A person who takes a bot's place goes last in the order. Only those already there hear that it gives up its seat. A join that's refused removes no bot.

### The game
- Players, bots included, take turns in the order that they joined. Tied players share the win.
- A bot is dealt what a person in its seat would be, its turns are reported in the same words, and it can win.
- Everyone starts with one card of each kind. Hands carry over between days, but stools don't.
- A day's crowd is a family for each player, one that's nobody's, and the six strangers.
- Cart A sells pork, lamb and chive, and cart B shrimp, taro and chive. Chive is nobody's first choice.
- A stool goes behind the crossing, and its guest stays in their own place until it reaches a cart. The room then sees who it was for. A customer may have several stools, and one whose guest has been served already wastes its cart's turn.
- A card that moves a parent doesn't bring the child along, so it's refused. Only a swap takes them to the other cart.
- A tail that's swapped onto a queue of fewer than three walks up to its end, and in such a queue a stool goes at the back.
- A parent and child are served in one turn, the parent first. A customer who finds nothing they like leaves hungry.
- The room is told which card is played or discarded.
- The relatives of a player who leaves stay in line. If only one player remains, and is a person, they win at once.
- A board's line of scores that would pass 80 columns is broken after the last comma that fits, and goes on in the next line, indented by two spaces.

### A turn's time
- A discard for running out of time may come up to a second or so late. A turn's time starts again if someone leaves, whether it's 3 minutes, 20 seconds or a bot's 1 to 3.
- Only a move that's accepted, or a `look` on any player's turn, brings back a person who is away. After `look`, a turn's 3 minutes count from the same moment as its 20 seconds did. Nobody is away when a game starts, and a bot never is.
- A board that tells an away player "Your turn." is followed by one line, for them alone: "You have 20 seconds. For the full 3 minutes, type: look".

### Repeats
- A repeat gets "No: You've just made that move. Try again in a few seconds." It has the same card, used both times or discarded both times, with the same customers in the same order and the same place, however it's capitalized or spaced. So `swap` and `discard swap` are different moves.
- A refused repeat doesn't change the 2 seconds, and nor does someone's leaving. Bots' moves, and discards for running out of time, are never refused as repeats.

### Talk
- The speaker hears their own line too, and no board follows it. It isn't kept for those who join later.
- The carriage return of a line's ending isn't part of the text. The control characters are U+0000 to U+001F and U+007F to U+009F, so an inner tab is one.
- `say` is refused, in this order, with no text, with text that can't be shown, outside a room, and over the limit on talk.
- Talk is counted in bytes as they're heard. A person's own allowance starts empty when they join, and they can save up 300 bytes. A line that fits in neither the room's nor their own gets "No: That's too much talk at once. Try again in a few seconds." Someone with no other person in their room has no limit.

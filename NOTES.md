# Notes

## Open questions
- **May other people's games keep a silent connection open?** Rules 9 and 10 meet here, and 10 wins: every game's end restarts the hour, even for a player who typed nothing in it. So a silent client stays for as long as someone else starts a game in its room every hour, and goes an hour after the last one. The alternative is to count only the games in which it sent a line.

## Rules that must always hold
1. Every unserved customer stands in exactly one place in one queue, and nobody is served twice.
2. A parent and child are never separated. A move that would separate them is refused whole: it costs no card and no turn, and changes nothing.
3. Customers buy their most preferred dumpling that's still in stock at the cart they reach, and a cart never sells what it hasn't got.
4. I score for each of my satisfied relatives, once, and for nobody else.
5. Nobody is shown my cards, who my waiting relatives are, or who my stool is for.
6. Only the player whose turn it is can move, and only with a card in their hand.
7. A player who leaves or falls silent can't hold up the game for good.
8. Nobody can get me cut off by having the server send me more than I can read.
9. A connection that sends nothing can't keep its place on the server for good.
10. I'm never cut off for silence during a game, or within an hour after it if I stay in its room.
11. No line of a board is wider than 80 columns.

## Other rules
- A name, for a room or a player, is 1 to 12 letters or digits. Case is ignored everywhere.
- This is a game among friends, with no passwords and no prizes. Anyone who knows a room's name may join it and start its game. The secrets needn't withstand a determined cheat, so a game comes from one 63-bit seed, by a generator that isn't cryptographic.
- Players take turns in the order that they joined, and each opens one day. Tied players share the win.
- A room can't be joined during a game, and stays open for another afterward.
- A room takes 20 joins at once, and then one a second. It refuses the rest.
- Everyone starts with one card of each kind. Hands carry over between days, but stools don't.
- A day's crowd is a family for each player, one that's nobody's, and six strangers who start ahead of the crossing. A family is a parent, a child and two who stand alone.
- Cart A sells pork, lamb and chive, and cart B shrimp, taro and chive. Chive is nobody's first choice.
- Which cart a queue leads to right now is shown. What nobody is sure of is when the tails will be swapped.
- A saved place is a stool behind the crossing, for a customer whom only its player knows. That customer stays in their own place until the stool reaches a cart.
- A friend is a customer in the same club, who is already in one of the queues.
- A card that moves a parent doesn't bring the child along, so it's refused. Only a swap takes them to the other cart.
- A player may discard a card instead of using one, since a hand can have no legal move.
- A tail that's swapped onto a queue of fewer than three walks up to its end, and in such a queue a stool goes at the back.
- Cart A serves before cart B. A parent and child are served in one turn, the parent first. A customer who finds nothing they like leaves hungry.
- A customer may have several stools. One whose guest has been served already wastes its cart's turn.
- A relative is revealed when they're served, or when the day ends.
- The room is told which card is played or discarded. It sees who a stool was for when they come over to it.
- An invitation that would leave everyone where they are is refused.
- A player who hasn't moved in 3 minutes discards a card. The time starts again if someone leaves.
- Leaving or losing the connection gives up the seat for good, and any chance of winning. The relatives stay in line. If only one player remains, they win at once.
- A board's line of scores that would pass 80 columns is broken after the last comma that fits, and goes on in the next line, indented by two spaces. Messages outside the board aren't broken.
- A refusal begins with "No:", and only its player is told.
- An unknown line, or one over 256 bytes, is refused. A connection is closed, with none of its later lines run, if it sends a line over 256 bytes before its first command, or opens with HTTP, TLS or STUN.
- A client who has stopped reading is closed, and loses their seat, within two minutes of when the server can send them no more.
- A connection is closed after 10 minutes of silence outside a room, or an hour in a room with no game going on, which hears that it leaves. The hour counts from its last whole line, even a blank or refused one, or from the end of the room's last game if that's later. Hearing others join or leave doesn't restart it.

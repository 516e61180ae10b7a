# Notes

## Open questions
SPEC.md is a short brief, so these were decided here. The owner may want them otherwise.

- **What does "nobody is sure which leads where" hide?** Taken to mean that the tails may be swapped at any moment. Which cart a queue leads to right now is shown.
- **What is a saved place?** A stool that's put behind the crossing for a customer whom only its player knows. That customer stays in their own place until the stool reaches a cart, so nobody ever holds two places.
- **Who is a friend?** A customer in the same club, who is already in one of the queues.
- **Does a card that moves a parent bring the child along?** No. It would separate them, so it's refused. Only a swap takes them to the other cart.
- **Must a player use a card?** They may discard one, since a hand can have no legal move.

## Rules that must always hold
1. Every unserved customer stands in exactly one place in one queue, and nobody is served twice.
2. A parent and child are never separated. A move that would separate them is refused whole: it costs no card and no turn, and changes nothing.
3. Customers buy their most preferred dumpling that's still in stock at the cart they reach, and a cart never sells what it hasn't got.
4. I score for each of my satisfied relatives, once, and for nobody else.
5. Nobody is shown my cards, who my waiting relatives are, or who my stool is for.
6. Only the player whose turn it is can move, and only with a card in their hand.
7. A player who leaves or falls silent can't hold up the game for good.

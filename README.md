# Two Dumpling Queues

A card game for two to five players, served over TCP. Two queues cross in a market, and four of the customers in them are secretly your relatives. Get them to the right cart before it sells out.

## Running it

    stet build
    tmp/main --listen 127.0.0.1:9000

Each player connects with any line-by-line client, such as `nc 127.0.0.1 9000`, and types `join ROOM NAME`. Once everyone is in the room, anyone types `start`. `help` lists the commands, and `rules` explains the game. Games are kept in memory, and end when the server stops.

## Playing

On your turn, play one of your three cards and draw another. You may move anyone, but never so as to separate a parent from the child behind them.

| Type | What happens |
|-|-|
| `swap` | Everyone behind the crossing changes queues. |
| `save fen a4` | A stool goes at place 4 of queue A. Only you know that it's for Fen, who comes over when it reaches a cart. |
| `invite hana jun` | Hana cuts in right behind Jun. They have to be friends, which means in the same club. |
| `discard swap` | You give up a card without using it. |

Then each cart serves its front place. `lamb > taro` wants lamb, which scores 3 for their relative, or failing that taro, which scores 1. A day ends when the carts have nothing that anyone in line likes. There's a day for each player, and the highest total wins.

With `--seed 1`, which deals every game alike, this is Ann's first move against Bob. Her relative Fen wants lamb, but is in line for the cart that has none:

    save fen a4

    ann saves place A4 for someone.
      Cart A: Gus settles for chive.
      Cart B: Xia buys shrimp.

    Day 1 of 2. Scores: ann 0, bob 0
        CART A                                 CART B
        3 pork, 2 lamb, 1 chive                1 shrimp, 2 taro, 2 chive
     1  Nia   lamb > chive    opera            Jun   taro > pork     tango
     2  Uma   lamb > shrimp   chess            Bea   taro > chive    opera
     3  [your stool, for Fen]                  Omar  taro > chive    opera parent
        ------------------------------- >< crossing -------------------------------
     4  Cora  shrimp > chive  tango            Mei   taro > shrimp   tango child
     5  Ravi  pork > shrimp   opera           *Fen   lamb > taro     tango
     6  Wen   lamb > pork     tango            Chen  pork > taro     opera parent
     7 *Hana  pork > chive    tango            Eli   taro > chive    opera child
     8 *Arlo  shrimp > pork   chess parent     Ada   taro > pork     opera
     9 *Yuki  shrimp > chive  tango child
    Your relatives have a *. Your cards: invite, save, swap.
    Waiting for bob.

She still has to do something about Nia and Uma, who will buy the last two lamb dumplings. Bob can't swap yet, since Omar and Mei are astride the crossing.

## What's proved

- Every customer stands in exactly one place in one queue, or has been served exactly once.
- A waiting child always stands right behind their parent. The market only refuses a swap or a saved place if it would separate them, or names a place or a customer that isn't available. A refused move changes nothing in the game.
- Each customer buys their most preferred dumpling that's left at the cart they reach, and its stock falls by just what's sold.
- A turn adds 3 or 1 to a player's score for each of their relatives who gets a first or second choice in it, and nothing else.
- A move is only accepted from the seat whose turn it is, with a card in that hand. That player can always discard, and it's never the turn of a player who has left the game.
- The view that a player's board is drawn from doesn't depend on their rivals' cards, relatives or stools' guests. That it's sent to the right player, and that the other messages keep these secrets, is only tested.

The proofs are about calls that return, and don't rule out a panic. A panic in a command undoes it and ends that one connection. That no customer is dealt twice is checked at run time.

The rest is only tested: the deal, that each card makes its move and both carts then serve, turn order, the ends of days and games, who wins, that an invitation leaves the others in order, parsing, wording, rooms, disconnections and the turn's time limit.

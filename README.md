# Two Dumpling Queues

This is a server for a card game of two to five players. You reach it over TCP with any line-by-line client, and play against friends or against its bots. Two queues cross in a market, and four of the customers in them are secretly your relatives. You score by getting them to the right cart before it sells out.

## A first game

Build the server and start it. `--seed 1` deals every game alike, so that yours will match this page. Leave it out for a real game.

    stet build
    tmp/main --listen 127.0.0.1:9000 --seed 1

In another terminal, connect to it.

    nc 127.0.0.1 9000

Join a room called `tea` as Ann, and seat a bot to play against. Here, `>` marks each line that you type. Don't type the `>` itself.

    Welcome to Two Dumpling Queues! Type: join ROOM NAME, or help
    > join tea ann
    ann joins tea. Here: ann.
    > bot kit
    ann seats kit, a bot. Here: ann, kit (bot). When all are here, type: start

A friend could now connect in the same way and type `join tea bob`. For this game, start with just the two of you.

    > start

    ann starts the game. To learn it, type: rules

    Day 1 of 2. Scores: ann 0, kit 0
        CART A                                 CART B
        3 pork, 2 lamb, 2 chive                2 shrimp, 2 taro, 2 chive
     1  Gus   shrimp > chive  opera            Xia   shrimp > chive  tango
     2  Nia   lamb > chive    opera            Jun   taro > pork     tango
     3  Uma   lamb > shrimp   chess            Bea   taro > chive    opera
        ------------------------------- >< crossing -------------------------------
     4  Cora  shrimp > chive  tango            Omar  taro > chive    opera parent
     5  Ravi  pork > shrimp   opera            Mei   taro > shrimp   tango child
     6  Wen   lamb > pork     tango           *Fen   lamb > taro     tango
     7 *Hana  pork > chive    tango            Chen  pork > taro     opera parent
     8 *Arlo  shrimp > pork   chess parent     Eli   taro > chive    opera child
     9 *Yuki  shrimp > chive  tango child      Ada   taro > pork     opera
    Your relatives have a *. Your cards: invite, save, swap.
    Your turn.

Each column is a queue, with its cart and that cart's stock at the top. Your relatives have a `*`. Fen's `lamb > taro` means that she wants lamb, or failing that taro, and `tango` is her club. She's in line for the cart that has no lamb, so save her a place in the other queue.

    > save fen a4

    ann saves place A4 for someone.
      Cart A: Gus settles for chive.
      Cart B: Xia buys shrimp.

    Day 1 of 2. Scores: ann 0, kit 0
        CART A                                 CART B
        3 pork, 2 lamb, 1 chive                1 shrimp, 2 taro, 2 chive
     1  Nia   lamb > chive    opera            Jun   taro > pork     tango
     2  Uma   lamb > shrimp   chess            Bea   taro > chive    opera
     3  [your stool, for Fen]                  Omar  taro > chive    opera parent
        ------------------------------- >< crossing -------------------------------
     4  Cora  shrimp > chive  tango            Mei   taro > shrimp   tango child
     5  Ravi  pork > shrimp   opera           *Fen   lamb > taro     tango
     6  Wen   lamb > pork     tango            Chen  pork > taro     opera parent
     7 *Hana  pork > chive    tango            Eli   taro > chive    opera child
     8 *Arlo  shrimp > pork   chess parent     Ada   taro > pork     opera
     9 *Yuki  shrimp > chive  tango child
    Your relatives have a *. Your cards: invite, save, swap.
    Waiting for kit.

After your move, each cart served its front place. Within three seconds, the bot takes its turn.

    kit has Jun cut in behind Cora.
      Cart A: Nia buys lamb.
      Cart B: Bea buys taro.

    Day 1 of 2. Scores: ann 0, kit 0
        CART A                                 CART B
        3 pork, 1 lamb, 1 chive                1 shrimp, 1 taro, 2 chive
     1  Uma   lamb > shrimp   chess            Omar  taro > chive    opera parent
     2  [your stool, for Fen]                  Mei   taro > shrimp   tango child
     3  Cora  shrimp > chive  tango           *Fen   lamb > taro     tango
        ------------------------------- >< crossing -------------------------------
     4  Jun   taro > pork     tango            Chen  pork > taro     opera parent
     5  Ravi  pork > shrimp   opera            Eli   taro > chive    opera child
     6  Wen   lamb > pork     tango            Ada   taro > pork     opera
     7 *Hana  pork > chive    tango
     8 *Arlo  shrimp > pork   chess parent
     9 *Yuki  shrimp > chive  tango child
    Your relatives have a *. Your cards: invite, save, swap.
    Your turn.

The rest is up to you. Uma will buy the last lamb dumpling unless you do something about it, and Fen would then leave cart A hungry.

Type `help` to list the commands, `rules` to have the game explained, `look` to see the board again, and `quit` to hang up.

## How to play

Once everyone is in the room, any person types `start`. On your turn, you play one of your three cards and draw another. You may move anyone, but never so as to separate a parent from the child behind them.

| Type | What happens |
|-|-|
| `swap` | Everyone behind the crossing changes queues. |
| `save fen a4` | A stool goes at place 4 of queue A. Only you know that it's for Fen, who comes over when it reaches a cart. |
| `invite hana jun` | Hana cuts in right behind Jun, unless she's there already. They have to be friends, which means in the same club, and both still in line. |
| `discard swap` | You give up a card without using it. |

Then cart A serves its front place, and so does cart B. A relative scores 3 for their first choice, or 1 for their second. Everyone learns whose relative they were when they're served, or when the day ends. A day ends when the carts have nothing that anyone in line likes. There's a day for each player, and the highest total wins.

You have 3 minutes for a turn, and then a card is discarded for you. After that you're away, and have 20 seconds for each turn, until you make a move or type `look`. You keep your seat, and can still win. If you type `leave` or lose your connection, you give up your seat for good, and can't win or get back into that game.

Whoever ends a day may also open the next. So that a move sent twice isn't played on a board that you haven't seen, you can't repeat the game's last move within 2 seconds of typing it.

### Talking

Any person in a room can type `say TEXT`, between games or during one. Everyone there hears one line, such as `ann says: Good luck, Bob!` Talking isn't a move, and bots neither talk nor listen.

The text may be in any language, but can't have control characters, or those that break a line or override its direction (U+2028 to U+202E, and U+2066 to U+2069). A line has 256 bytes at most. One that's padded with spaces can wrap on a narrow screen, so that its tail looks like a line of its own, even someone else's.

So that a flood can't get a slow reader cut off, a room takes 6,000 bytes of talk at once, which is 22 of the longest lines, and then 200 a second. Each person has another 30 a second that nobody else can use up. Talk beyond that is refused, so a newcomer may have to wait briefly to talk, and a long paste may be heard with gaps.

### Bots

Between games, any person in a room can seat a bot with `bot NAME`, or send one away with `dismiss NAME`. Bots stay for the next game, but a person who joins a full room takes the place of the newest. When the last person goes, any game ends and the room closes.

A bot plays under the same rules as you, sees only its own board, and moves 1 to 3 seconds into its turn. That's promised with up to 100 rooms playing, and on a busier server it may be late.

For each legal move, a bot works out the rest of the day as if everyone only discarded afterward, and nobody came for a rival's stool. It chooses the most points for its own relatives, and then the fewest for all other customers. If no card does better than a discard, it discards a swap, or else a save, or else an invite.

## Running a server

The server is meant for games among friends. It has no passwords, and its secrets aren't meant to withstand a determined cheat. Games are kept in memory, and end when it stops.

A silent connection is closed after 10 minutes outside a room, or after an hour in a room with no game going on. Clients who keep typing can still fill the server, and newcomers are then told "The market is full". How many fit depends on the process's limits on memory and file descriptors: 256 descriptors allow 160 clients.

## What is proved

`stet prove` shows that each rule in this section holds for every input, within the limits in the last section.

### The market

- Every customer stands in exactly one place in one queue, or has been served exactly once.
- A waiting child always stands right behind their parent.
- A swap or a saved place is only refused if it would separate a parent and child, or names a place or a customer that isn't available.
- An invitation between two waiting friends is only refused if the guest is a parent or a child, the friend ahead is a parent, or the guest already stands there.
- A swap trades the tails, a stool goes where it was asked for, and a guest ends up right behind their friend. A cart serves its front place. Everyone else stays in order, stools included.
- Each customer buys their most preferred dumpling that's left at the cart they reach, and its stock falls by just what's sold.

### A turn

- Your move is accepted just when it's your turn, you hold the card, the market allows it, and it isn't a repeat. So on your turn you can always discard, at worst after waiting 2 seconds.
- A typed move that's accepted is remembered as the game's last. A move is a repeat if it's the one that's remembered, and you typed that less than 2 seconds ago.
- A refused move changes nothing in the game.
- A move changes no card but the one that it needs, and every hand stays at three cards.
- The market changes by just the card's move, one service at cart A and then one at cart B. A stool belongs to the player who saved it. The turn's report has that move and those visits.
- A player gains 3 or 1 for each of their relatives who gets a first or second choice in those visits, and nothing else. The report has the same points.

### A whole game

- Each day, every player has four relatives in that day's crowd, who are nobody else's and don't change until the next day.
- A day ends just when neither cart has anything that a waiting customer likes.
- A day can't go on for good while someone keeps discarding. Every discard shortens the queues or ends the day, and no turn adds to their total length within a day.
- Turns go around the table, skipping just those who have left. Each player opens one day, unless they've left.
- The game ends after the last day, or when only one player remains. The winners are the best scorers among those who stayed.

### Secrets

Your board is drawn from your *view* of the game. A rival's *secrets* are their cards, their relatives and their stools' guests. The cards and days to come are secrets too.

- Your view has the real stock, queues, scores, day and turn, and your own cards, relatives and stools' guests.
- Your view doesn't depend on any secret.
- Whether the game refuses your move, and why, doesn't depend on any secret.
- A turn's report depends on no secret beyond what the rules reveal. They reveal the move, without its stool's guest, and who comes up to each cart and whose relatives they are. At the end of a day, they reveal everyone's relatives.

### A bot's move

- The move that a bot chooses on its turn is never refused.
- That move comes from its own view alone, so it doesn't depend on any secret.

### Talk

- The text of a `say` is the rest of its line, byte for byte, without the spaces and tabs at its ends.
- The text itself is refused just when it's empty, isn't UTF-8, or has a control character or one from U+2028 to U+202E or U+2066 to U+2069.
- A `say` hands over nothing for sending but that text under your name, and only for those on your room's list.
- That line has no character that breaks it or overrides its direction.
- Talking changes no game, and no turn's time. It doesn't bring back a player who is away.

## What is only tested

Nothing in this section is proved. `stet test --scripts` tries it on examples, on whole random games over a simulated network, and on the built server.

- **The way between the game and the players.** Your line is read and understood correctly, and acts for your own seat. You're sent your own board and messages, correctly worded, and nothing else. Each room's list of people stays right as they join, leave or lose their connection.
- **The deal.** Its stock, tastes and layout are right, the crossing comes after place 3, and a family is a parent, a child and two others. The deck is shuffled, and a customer's place, name and tastes don't give away their family.
- **Cards.** You give up the card that you play, and draw a new one.
- **Time limits.** The limits on a turn, on silence and on a client who stops reading are kept. A card is discarded for a silent player, so that they can't hold up a game. The right players are away, and get their 20 seconds and their warning.
- **Repeats.** Every other refusal comes before that of a repeat. A move is forgotten when a bot makes the next, but not when someone leaves. No rival's move comes between two copies that arrive together.
- **Connections.** Strangers can't flood a player, other protocols are hung up on, and a board fits in 80 columns.
- **Talk.** Everyone in the room is sent it, once and in the same order. Its refusals have the right words and order, it restarts just the speaker's hour of silence, and the limit on talk is kept.
- **Bots.** A bot is handed its own view, and always comes up with a move, on time and the best by its rule. The same printed board gives the same move. Bots are seated and dismissed correctly, and a room and its game end with their last person. People are answered within a second while 100 rooms of four bots play.

## The limits of the proofs

The proofs about secrets leave out the refusal of a repeat. They say nothing of timing, or of what a player can infer from a deal. For example, the six who start ahead of the crossing are known to be strangers. Each game is dealt from a 63-bit seed by a generator that isn't cryptographic. With `--seed`, any player can learn every secret by playing the same game in another room.

A proved rule holds unless the code panics, which means that it stops on an internal error. A turn is proved not to panic, except in adding up scores and in lining up a new day's crowd. A panic in the rooms, the board, the wording or a bot's choice isn't ruled out. A panic in a command undoes it and ends that one connection. A panic in a bot's turn is undone and logged, and after 3 minutes the bot discards, like any player who's out of time.

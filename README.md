# Two Dumpling Queues

A card game for two to five players, served over TCP, with bots for any seats but yours. Two queues cross in a market, and four of the customers in them are secretly your relatives. Get them to the right cart before it sells out.

## Running it

    stet build
    tmp/main --listen 127.0.0.1:9000

Each player connects with any line-by-line client, such as `nc 127.0.0.1 9000`, and types `join ROOM NAME`. To play alone or fill a table, type `bot NAME`. Once everyone is in the room, any person types `start`. `help` lists the commands, and `rules` explains the game. Games are kept in memory, and end when the server stops. A dropped connection loses its seat for good, so you can't get back into a game that's going on.

A silent connection is closed after 10 minutes outside a room, or after an hour in a room with no game going on. Clients who keep typing can still fill the server, and newcomers are then told "The market is full". How many fit depends on the process's limits on memory and file descriptors: 256 descriptors allow 160 clients.

## Playing

On your turn, play one of your three cards and draw another. You may move anyone, but never so as to separate a parent from the child behind them.

| Type | What happens |
|-|-|
| `swap` | Everyone behind the crossing changes queues. |
| `save fen a4` | A stool goes at place 4 of queue A. Only you know that it's for Fen, who comes over when it reaches a cart. |
| `invite hana jun` | Hana cuts in right behind Jun. They have to be friends, which means in the same club. |
| `discard swap` | You give up a card without using it. |

Then each cart serves its front place. `lamb > taro` wants lamb, which scores 3 for their relative, or failing that taro, which scores 1. A day ends when the carts have nothing that anyone in line likes. There's a day for each player, and the highest total wins.

With `--seed 1`, which starts every game alike, this is Ann's first move against Bob. Her relative Fen wants lamb, but is in line for the cart that has none:

    save fen a4

    ann saves place A4 for someone.
      Cart A: Gus settles for chive.
      Cart B: Xia buys shrimp.

    Day 1 of 2. Scores: ann 0, bob 0
        CART A                                 CART B
        3 pork, 2 lamb, 1 chive                1 shrimp, 2 taro, 2 chive
     1  Nia   lamb > chive    opera            Jun   taro > pork     tango
     2  Uma   lamb > shrimp   chess            Bea   taro > chive    opera
     3  [your stool, for Fen]                  Omar  taro > chive    opera parent
        ------------------------------- >< crossing -------------------------------
     4  Cora  shrimp > chive  tango            Mei   taro > shrimp   tango child
     5  Ravi  pork > shrimp   opera           *Fen   lamb > taro     tango
     6  Wen   lamb > pork     tango            Chen  pork > taro     opera parent
     7 *Hana  pork > chive    tango            Eli   taro > chive    opera child
     8 *Arlo  shrimp > pork   chess parent     Ada   taro > pork     opera
     9 *Yuki  shrimp > chive  tango child
    Your relatives have a *. Your cards: invite, save, swap.
    Waiting for bob.

She still has to do something about Nia and Uma, who will buy the last two lamb dumplings. Bob can't swap yet, since Omar and Mei are astride the crossing.

You have 3 minutes for a turn, and then a card is discarded for you. After that you're away, and have 20 seconds for each turn, until you make a move or type `look`. You keep your seat, and can still win.

Whoever ends a day may also open the next. So that a move sent twice isn't played on a board that you haven't seen, you can't repeat the game's last move within 2 seconds of typing it.

## Talking

Any person in a room can type `say TEXT`, between games or during one. Everyone there hears one line, such as `ann says: Good luck, Bob!` The text may be in any language, but can't have control characters, or those that break a line or override its direction (U+2028 to U+202E, and U+2066 to U+2069). A line has 256 bytes at most. One that's padded with spaces can wrap on a narrow screen, so that its tail looks like a line of its own, even someone else's. Talking isn't a move, and bots neither talk nor listen.

So that a flood can't get a slow reader cut off, a room takes 6,000 bytes of talk at once, which is 22 of the longest lines, and then 200 a second. Each person has another 30 a second that nobody else can use up. Talk beyond that is refused, so a newcomer may have to wait briefly to talk, and a long paste may be heard with gaps.

## Bots

Between games, any person in a room can seat a bot with `bot NAME`, or send one away with `dismiss NAME`. Bots stay for the next game, but a person who joins a full room takes the place of the newest. When the last person goes, any game ends and the room closes.

A bot plays under the same rules as you, sees only its own board, and moves 1 to 3 seconds into its turn. That's promised with up to 100 rooms playing, and on a busier server it may be late. For each legal move, it works out the rest of the day as if everyone only discarded afterward, and nobody came for a rival's stool. It chooses the most points for its own relatives, and then the fewest for all other customers. If no card does better than a discard, it discards a swap, or else a save, or else an invite.

## What's proved

The market:

- Every customer stands in exactly one place in one queue, or has been served exactly once.
- A waiting child always stands right behind their parent.
- A swap or a saved place is only refused if it would separate a parent and child, or names a place or a customer that isn't available.
- An invitation between two waiting friends is only refused if the guest is a parent or a child, the friend ahead is a parent, or the guest already stands there.
- A swap trades the tails, a stool goes where it was asked for, and a guest ends up right behind their friend. A cart serves its front place. Everyone else stays in order, stools included.
- Each customer buys their most preferred dumpling that's left at the cart they reach, and its stock falls by just what's sold.

A turn:

- Your move is accepted just when it's your turn, you hold the card, the market allows it, and it doesn't repeat the move that's remembered as the game's last, if you typed that less than 2 seconds ago. So on your turn you can always discard, at worst after that wait. A typed move that's accepted is remembered. A refused move changes nothing in the game.
- A move costs you that one card. It's proved that no other card changes, and that hands stay at three. That you give the card up and draw a new one is only tested.
- The market changes by just the card's move, one service at cart A and then one at cart B. A stool belongs to the player who saved it. The turn's report has that move and those visits.
- A player gains 3 or 1 for each of their relatives who gets a first or second choice in those visits, and nothing else. The report has the same points.
- Each day, every player has four relatives in that day's crowd, who are nobody else's and don't change until the next day.
- A day ends just when neither cart has anything that a waiting customer likes.
- A day can't go on for good while someone keeps discarding. Every discard shortens the queues or ends the day, and no turn adds to their total length within a day.
- Turns go around the table, skipping just those who have left, and each player opens one day, unless they've left. The game ends after the last day, or when only one player remains. The winners are the best scorers among those who stayed.

Your view, which is what your board is drawn from, has the real stock, queues, scores, day and turn, and your own cards, relatives and stools' guests.

Secrets, in src/game_checks/secrets.stet. None of these depends on your rivals' cards, their relatives or their stools' guests, or on the cards and days to come:

- Your view.
- Whether your move is refused, and why. That proof leaves out the refusal of a repeat.
- The report of a turn, beyond what the rules reveal: the move, without its stool's guest, who comes up to each cart and whose relatives they are, and at the end of a day, everyone's relatives.

A bot, in src/bot.stet and src/game_checks/rehearsal.stet:

- The move that it chooses on its turn is never refused.
- That move comes from its own view alone, so it doesn't depend on any of those secrets.

Talk, in src/command.stet and src/hall.stet:

- The text of a `say` is the rest of its line, byte for byte, without the spaces and tabs at its ends. The text itself is refused just when it's empty, isn't UTF-8, or has a control character or one from U+2028 to U+202E or U+2066 to U+2069.
- What you say is heard only in your room, as you typed it and under your name. It's proved that just that line is handed over for sending, and only for those on your room's list. Sending it and keeping that list right are only tested.
- That line has no character that breaks it or overrides its direction.
- Talking changes no game, and no turn's time. It doesn't bring back a player who is away.

### Where the proofs stop

The proofs don't cover the way between the game and the players. These are only tested, partly by whole random games on a simulated network:

- That your line is read and understood correctly, and acts for your own seat.
- That you're sent your own board and messages, correctly worded, and nothing else. Likewise, that a bot is handed its own view.
- That each room's list of people stays right as they join, leave or lose their connection.

These are only tested too:

- **The deal:** its stock, tastes and layout, that the crossing comes after place 3, and that a family is a parent, a child and two others. Also that the deck is shuffled, and that a customer's place, name and tastes don't give away their family.
- **Time limits:** on a turn, on silence and on a client who stops reading. That includes discarding for a silent player, so that they can't hold up a game, and who is away, with their 20 seconds and their warning.
- **Repeats:** that every other refusal comes first, that a move is forgotten when a bot makes the next but not when someone leaves, and that no rival's move comes between two copies that arrive together.
- **Connections:** that strangers can't flood a player, that other protocols are hung up on, and that a board fits in 80 columns.
- **Talk:** that everyone in the room hears it, once and in the same order. Also the words and order of its refusals, whose hour of silence it restarts, and the limit on talk.
- **Bots:** that one always comes up with a move, on time and the best by its rule, and that the same printed board gives the same move. Also seating and dismissing, that a room and its game end with their last person, and that people are answered within a second while 100 rooms of four bots play.

The proofs about secrets say nothing of timing, or of what a player can infer from a deal. The six who start ahead of the crossing are known to be strangers, for one. Each game is dealt from a 63-bit seed by a generator that isn't cryptographic. With `--seed`, any player can learn every secret by playing the same game in another room.

A proved rule holds unless the code panics, which means that it stops on an internal error. A turn is proved not to panic, except in adding up scores and in lining up a new day's crowd. A panic in the rooms, the board, the wording or a bot's choice isn't ruled out. One in a command undoes it and ends that one connection. One in a bot's turn is undone and logged, and after 3 minutes the bot discards, like any player who's out of time.

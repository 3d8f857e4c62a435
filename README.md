# Conflating price ticker

This is a TCP price feed for trading screens that read at very different speeds. A fast screen gets every tick. A slow one gets summaries that keep the high, the low and the traded volume, and it never holds up the others.

*Publishers* send quotes, trades and halts to one port, and *readers* connect to another. Each reader grants *credit* for as many updates as it can take. When its credit runs out, each symbol's waiting ticks merge, and when it grants more, the symbols take turns.

## Running it

Build the server and start it. It runs until you stop it with SIGTERM.

    stet build
    tmp/main --publishers 127.0.0.1:7000 --readers 127.0.0.1:7001

It exits with 2 if an option is missing or wrong, and with 1 if it can't listen on a port. To limit its memory, set `STET_MEMORY` to a size such as `1G`.

In a second terminal, you can play both sides from bash. Here a reader grants one credit, a publisher sends five ticks, and the reader then grants three more:

    exec 3<>/dev/tcp/127.0.0.1/7001 4<>/dev/tcp/127.0.0.1/7000
    echo 'credit 1' >&3; head -n 1 <&3
    printf '%s\n' 'trade ACME 10 100' 'trade ACME 12.5 50' 'trade ACME 9.25 25' \
      'halt ACME' 'quote TINY 0.01 0.02' sync >&4; head -n 1 <&4
    echo 'credit 3' >&3; head -n 4 <&3

That prints:

    ready
    accepted 5
    trade ACME 10 100
    summary ACME volume=75 last=9.25 high=12.5 low=9.25
    quote TINY 0.01 0.02
    halt ACME

The first trade spent the reader's only credit, so the next two waited and merged into a summary. The halt stayed apart from them, and TINY had its turn before ACME's second.

A reader can also choose its symbols. In the same terminal, this one subscribes to ACME alone, and starts with a snapshot of its day so far:

    exec 5<>/dev/tcp/127.0.0.1/7001
    printf '%s\n' 'subscribe ACME' 'credit 10' >&5; head -n 3 <&5
    printf '%s\n' 'trade TINY 0.02 7' 'resume ACME' 'trade ACME 11 5' sync >&4; head -n 1 <&4
    echo 'unsubscribe ACME' >&5; head -n 3 <&5

That prints:

    ready
    snapshot ACME volume=175 last=9.25 high=12.5 low=9.25
    halt ACME
    accepted 8
    resume ACME
    trade ACME 11 5
    unsubscribed ACME

## Before you rely on it

- **A slow screen should grant little credit at a time.** With ample credit, ticks queue up for it unmerged. Its prices go stale, a halt waits behind them, and it can be reset while it's still reading, because its socket has stayed full for 60 s.
- **A halted symbol can look as if it's trading.** The `halt` after a snapshot needs a credit of its own, so if the snapshot spends the last one, the `halt` waits for the next grant.
- **Both ports belong on a trusted network,** since neither has a sign-in or a quota. Anyone who reaches the publishers' port can publish. A stranger on the readers' port can slow the feed or fill the memory, and so get slow readers dropped and new symbols refused.
- **A restart forgets all totals and halts,** because nothing is saved to disk.
- **Symbols are never forgotten until a restart,** even those that have expired. Once the server has 2,000,000 of them, or its memory is full, a tick for a new symbol ends its publisher's connection.

## The protocol

A client's lines have at most 256 bytes, and end in LF or CR LF. A symbol is 1 to 32 printable ASCII characters with no spaces. A price is an exact decimal of up to 8 places, within about ±92 billion. A volume is a whole number from 1 to 2^63 - 1.

| A publisher sends | Reply |
|-|-|
| `quote SYMBOL BID ASK` | None |
| `trade SYMBOL PRICE VOLUME` | None |
| `halt SYMBOL`, `resume SYMBOL` | None |
| `newday SYMBOL` | None |
| `sync` | `accepted N`, the number of ticks accepted on this connection. Each of the lines above is a tick |

| A reader sends | Effect |
|-|-|
| `credit N` | Adds to its credit. N may be 0 |
| `subscribe SYMBOL` | It gets a snapshot, a `halt` if the symbol is halted, and then the symbol's ticks. Does nothing while it's subscribed |
| `unsubscribe SYMBOL` | It gets what was already waiting for the symbol, and then `unsubscribed`. Does nothing while it isn't subscribed |

It may send as many as it likes, even while its socket is full. The first one joins the feed, and is answered with `ready`. If that's `credit`, the reader gets every symbol, starting with a `halt` for each one that's halted. It gets no snapshots, so it starts again from zero if it reconnects, and either of the other lines gets `error already gets every symbol`. Otherwise it's a subscriber, and joins with no credit and no symbols.

After `ready`, each of these lines spends one credit:

- A `quote`, `trade`, `halt` or `resume`, in the form above.
- `summary SYMBOL volume=V …`, which stands for two or more quotes and trades. If it has trades, it goes on with `last=`, `high=` and `low=`. If it has quotes, it goes on with `bid_last=`, `bid_high=`, `bid_low=`, `ask_last=`, `ask_high=` and `ask_low=`. It can take up to 400 bytes.
- `snapshot SYMBOL volume=V …`, with a summary's fields, for all of the symbol's quotes and trades in its trading day so far. V can pass 2^63 - 1. With nothing to cover, it's `snapshot SYMBOL volume=0`.
- `unsubscribed SYMBOL`.

On either port, the server closes the connection after a line of `error REASON`. NOTES.md has the limits. A connection can also end with no such line:

- A client that leaves its socket full for 60 s, or through a shutdown, is reset. What it got may stop partway through a line, so ignore a last line that has no ending.
- One that closes its sending side, or that starts by speaking HTTP, TLS or STUN, is just closed.
- If the server is killed, is flooded with new connections or has to stop a connection's task, a client may get only a reset.

## A new trading day

A symbol's trading day runs from its latest `newday SYMBOL`, or else from the server's start. A publisher may send that line at any time, and each one takes effect. It's counted and refused just as a `resume` is, and makes its symbol known.

- It clears that symbol's totals, and no other's. It doesn't halt or resume the symbol.
- Each reader that's subscribed to the symbol gets `snapshot SYMBOL volume=0`, behind any of that symbol's updates that were already waiting. As with any snapshot, a `halt` follows if the symbol is halted, and each spends one credit. Then come the new day's ticks.
- A reader of every symbol gets no line for it, so its summaries can span two days.

## Stopping it

At SIGTERM, no more ticks are accepted and no more readers join. Readers that have joined get up to 5 s to catch up, and can still grant credit. A subscriber's valid `subscribe` or `unsubscribe` is ignored. Each client's last line needs no credit:

| Client | Last line | When |
|-|-|-|
| A publisher | `error shutting down, accepted N` | At once, even in the middle of a line or before its first |
| A reader that hasn't joined | `error shutting down` | At once |
| A reader that missed nothing | `error shutting down` | As soon as it has been sent everything |
| A reader with updates still waiting | `error shutting down, updates lost` | After 5 s |

A client whose socket is still full after about 7.5 s is cut off with a reset and no last line, which can happen to one that reads as slowly as 100 KB a second. If a write fails during a shutdown, read on, since the last line may already have arrived. The server exits with 0 once no client is left, and within 10 s of the signal.

## What's proved, and what's only tested

The compiler proves these promises for any ticks and any pattern of credit. They're about the updates that are handed to your connection, for as long as you stay connected. If you subscribe, they cover what's published during your subscriptions.

- **No volume is lost.** Once you've caught up, the volumes in a symbol's trades and summaries add up exactly to what was published since you joined.
- **No high or low is lost.** By then you've had the true high, low and last of its trades, bids and asks.
- **Nothing merges across a halt.** By then you've also had each of its halts, resumes, snapshots and `unsubscribed` lines, in order and as messages of their own. The volumes and prices are right between any two of them.
- **A busy symbol can't starve a quiet one.** While a symbol waits, no other is sent twice, apart from updates that had already spent their credit. Its turn comes within one credit for each symbol that's waiting.
- **You never get more updates than you gave credit for.** While you have credit, and fewer than 20,000 updates are on their way to you, ticks go out unmerged and in order.
- **A subscriber has the true picture of the day.** Once you've caught up, your latest snapshot and the updates after it give exactly the symbol's volume, highs, lows and last prices for its trading day, and whether it's halted. You get no ticks of other symbols, and one symbol's `newday` changes no other's totals.
- **A shutdown hides no loss.** Once the feed has closed, it accepts no tick. You're only counted as having missed nothing if your connection has taken all of your volumes, highs, lows and halts.
- **A publisher knows where to start again.** Each tick is published at most once, as it was parsed, and none is published after a refused line. When a line is refused, or a timeout or a shutdown stops a publisher that has had ticks accepted, the count for its last line is exactly their number.

**A reader that's behind can still be dropped,** if too many updates wait for it or memory is short. It's proved that one that doesn't count as behind is never dropped for memory. It's also proved that nobody is dropped for memory until a check of memory has failed and departed readers have nothing left to free, and that a new symbol, or the subscription of a reader that has joined, is only refused for memory once no reader counts as behind.

Finally, it's proved that no index, lookup or sum in this code fails, apart from counters that would take centuries to overflow and a few values that are checked at run time, such as a symbol's total volume. `stet prove --list-claims` prints every claim.

The rest is only tested:

- The proofs stop short of the sockets. Tests cover reading and writing the lines, acting on each good one, the count in the reply to `sync`, and getting each update onto the wire.
- Nothing about time is proved. Tests show that a reader that keeps up gets every tick while up to 200 publishers burst at once, and that stuck readers, or up to 2,000 that catch up together, only briefly delay anyone else.
- Tests cover which readers count as behind, that the checks of memory leave enough room without refusing too soon, and that departed readers and ended subscriptions give their memory back.
- They also cover the sizes of the limits, the timeouts, how a connection ends, and a shutdown's timing. That the exit is within 10 s even with gigabytes waiting was only tried by hand.

## Speed and memory

The server runs on one core, and each reader that wants a tick, fast or slow, adds 0.1 to 0.3 µs to it. With 5,000 symbols, that came to about 2.5 million ticks a second for one reader of every symbol, 45,000 for a hundred, and 1.6 million for 500 stalled subscribers with 20 symbols each. A reader that takes lines more slowly than a long burst brings them gets summaries, whatever its credit.

The feed pauses while a large table grows or shrinks. That took up to about 0.2 s for a reader with nearly a million updates waiting, or with 4 million subscribed symbols.

Serving many readers at once takes time. When 500 readers, each with 30,000 symbols waiting, all granted ample credit together, they took about 12 s to catch up, and a publisher or a fast reader waited about 0.1 s at most. One that sent them 2,000 ticks a second meanwhile stayed within 0.3 s. In a shutdown, such a crowd can run out of time.

A known symbol takes about 200 bytes for good, and a subscription up to about 350. Only 70% of the memory limit is used for data, so allow about 600 MB for 2,000,000 symbols, besides what the readers need. A reader that keeps up takes about 10 KB.

## The files

- src/main.stet starts both listeners, and src/wire.stet has the words of every line.
- src/publishing.stet handles a publisher's connection, and src/reading.stet a reader's, whose updates src/sending.stet sends.
- src/feed.stet hands ticks to the readers that want them. src/market.stet has each symbol's totals and halt, and src/subscriptions.stet has who wants which symbol.
- src/reader.stet has a reader's credit and its *outbox*, which holds the updates that have spent theirs. src/backlog.stet has those that still wait.
- src/tick.stet and src/update.stet have the ticks, and how they merge. src/digest.stet says what updates mean, for the claims.
- src/time_sharing.stet says how everyone shares the core. src/pacing.stet has the publishers' rounds, and src/catching_up.stet has the batches of readers that catch up.
- src/memory.stet decides who is dropped or refused. src/leftovers.stet holds departed readers' updates until they're freed, and src/doubling.stet says when tables grow and shrink.
- src/shutdown.stet closes the feed at a signal, and has a shutdown's time limits.

`stet test` runs each module's tests, and those in src/scenes/, which run the whole server on a simulated network. With `--scripts` it also runs the scripts in test/, which try the real build at its limits and need up to about 15 GB of memory. The one in slow/ is run by hand.

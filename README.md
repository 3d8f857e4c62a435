# Conflating price ticker

A TCP price feed that gives fast readers every tick, and slow readers merged updates that keep the high, the low and the traded volume. Each reader grants credit for as many updates as it can take. When that runs out, each symbol's waiting ticks merge, and when it returns, the symbols take turns. A reader gets either every symbol, or just those that it subscribes to, each starting with a snapshot. Nothing is saved to disk.

## Running it

    stet build
    tmp/main --publishers 127.0.0.1:7000 --readers 127.0.0.1:7001

There's no sign-in or quota on either port. Both belong on a trusted network, since anyone who reaches them can publish, and one hostile reader can slow the feed.

To play both sides from bash:

    exec 3<>/dev/tcp/127.0.0.1/7001 4<>/dev/tcp/127.0.0.1/7000
    echo 'credit 1' >&3; head -n 1 <&3
    printf '%s\n' 'trade ACME 10 100' 'trade ACME 12.5 50' 'trade ACME 9.25 25' \
      'halt ACME' 'quote TINY 0.01 0.02' sync >&4; head -n 1 <&4
    echo 'credit 3' >&3; head -n 4 <&3

That prints:

    ready
    accepted 5
    trade ACME 10 100
    summary ACME volume=75 last=9.25 high=12.5 low=9.25
    quote TINY 0.01 0.02
    halt ACME

A subscriber that connects now can choose ACME alone:

    exec 5<>/dev/tcp/127.0.0.1/7001
    printf '%s\n' 'subscribe ACME' 'credit 10' >&5; head -n 3 <&5
    printf '%s\n' 'trade TINY 0.02 7' 'resume ACME' 'trade ACME 11 5' sync >&4; head -n 1 <&4
    echo 'unsubscribe ACME' >&5; head -n 3 <&5

That prints:

    ready
    snapshot ACME volume=175 last=9.25 high=12.5 low=9.25
    halt ACME
    accepted 8
    resume ACME
    trade ACME 11 5
    unsubscribed ACME

## The protocol

A client's lines have at most 256 bytes, and end in LF or CR LF. A symbol is 1 to 32 printable ASCII characters with no spaces. A price is an exact decimal of up to 8 places, within about ±92 billion. A volume is a whole number from 1 to 2^63 - 1.

| A publisher sends | Reply |
|-|-|
| `quote SYMBOL BID ASK` | None |
| `trade SYMBOL PRICE VOLUME` | None |
| `halt SYMBOL`, `resume SYMBOL` | None |
| `newday SYMBOL` | None |
| `sync` | `accepted N`, the number of ticks accepted on this connection. Each of the lines above is a tick |

| A reader sends | Effect |
|-|-|
| `credit N` | Adds to its credit. N may be 0 |
| `subscribe SYMBOL` | It gets a snapshot, a `halt` if the symbol is halted, and then the symbol's ticks. Does nothing while it's subscribed |
| `unsubscribe SYMBOL` | It gets what was already waiting for the symbol, and then `unsubscribed`. Does nothing while it isn't subscribed |

It may send as many as it likes, even while its socket is full. The first one joins the feed, and is answered with `ready`. If that's `credit`, the reader gets every symbol, starting with a `halt` for each one that's halted. It gets no snapshots, so it starts again from zero if it reconnects, and either of the other lines gets `error already gets every symbol`. Otherwise it's a subscriber, and joins with no credit and no symbols.

After `ready`, each of these lines spends one credit:

- A `quote`, `trade`, `halt` or `resume`, in the form above.
- `summary SYMBOL volume=V …`, which stands for two or more quotes and trades. If it has trades, it goes on with `last=`, `high=` and `low=`. If it has quotes, it goes on with `bid_last=`, `bid_high=`, `bid_low=`, `ask_last=`, `ask_high=` and `ask_low=`. It can take up to 400 bytes.
- `snapshot SYMBOL volume=V …`, with a summary's fields, for all of the symbol's quotes and trades in its trading day so far. V can pass 2^63 - 1. With nothing to cover, it's `snapshot SYMBOL volume=0`.
- `unsubscribed SYMBOL`.

On either port, the server closes the connection after a line of `error REASON`. NOTES.md has the limits. A connection can also end with no such line:

- A client that leaves its socket full for 60 s, or through a shutdown, is reset. What it got may stop partway through a line, so ignore a last line that has no ending.
- One that closes its sending side, or that starts by speaking HTTP, TLS or STUN, is just closed.
- If the server is killed, is flooded with new connections or has to stop a connection's task, a client may get only a reset.

## A new trading day

A symbol's trading day runs from its latest `newday SYMBOL`, or else from the server's start. A publisher may send that line at any time, and each one takes effect. It's counted and refused just as a `resume` is, and makes its symbol known.

- It clears that symbol's totals, and no other's. It doesn't halt or resume the symbol.
- Each reader that's subscribed to the symbol gets `snapshot SYMBOL volume=0`, behind any of that symbol's updates that were already waiting. As with any snapshot, a `halt` follows if the symbol is halted, and each spends one credit. Then come the new day's ticks.
- A reader of every symbol gets no line for it, so its summaries can span two days.

## Stopping it

At SIGTERM, no more ticks are accepted and no more readers join. Readers that have joined get up to 5 s to catch up, and can still grant credit. A subscriber's valid `subscribe` or `unsubscribe` is ignored. Each client's last line needs no credit:

| Client | Last line | When |
|-|-|-|
| A publisher | `error shutting down, accepted N` | At once, even in the middle of a line or before its first |
| A reader that hasn't joined | `error shutting down` | At once |
| A reader that missed nothing | `error shutting down` | As soon as it has been sent everything |
| A reader with updates still waiting | `error shutting down, updates lost` | After 5 s |

A client whose socket is still full after about 7.5 s is cut off with a reset and no last line, which can happen to one that reads as slowly as 100 KB a second. If a write fails during a shutdown, read on, since the last line may already have arrived. The server exits with 0 once no client is left, and within 10 s of the signal.

## What's proved, and what's tested

Proved, of the updates that are handed to a reader's connection. They reach it through the reader's *outbox*, which holds those that have spent their credit. For a subscriber, "published" means published during its subscriptions.

- Once a reader has caught up, the volumes in a symbol's trades and summaries add up exactly to what was published since it joined.
- By then it has had each symbol's halts, resumes, snapshots and `unsubscribed` lines in order, as messages of their own. Between any two, it got the same volume as was published there, and the same high, low and last trade, bid and ask.
- A reader never gets more updates than it gave credit for. While it has credit and room in its outbox, nothing is held back, and ticks go out unmerged and in order.
- While a symbol waits, no other symbol is sent twice. Its turn comes within one credit for each symbol that's waiting. Updates that were already in the outbox still arrive first.
- An accepted tick goes once to every reader that wants it. The tick itself only drops a reader that it could take over the limit on waiting updates.
- A new reader of every symbol starts with one halt for each halted symbol, and nothing else. A subscriber starts with nothing.
- A snapshot covers exactly the quotes and trades of its symbol's trading day up to when it was taken, and nothing from an earlier day.
- While a subscriber is subscribed and caught up, its latest snapshot and the updates after it give exactly the symbol's volume, highs, lows and last prices for its trading day, and whether it's halted.
- A `newday` changes no other symbol's totals, halts or resumes nothing, and gives a reader of every symbol nothing. It gives each of its symbol's subscribers just one empty snapshot, and a halt if the symbol is halted.
- A subscriber gets nothing for a tick of a symbol that it isn't subscribed to. Subscribing adds only a snapshot and any halt, and unsubscribing only `unsubscribed`. Repeating either, or doing it in a shutdown, changes nothing.
- A reader that joins, grants credit, subscribes, unsubscribes, reads, leaves or is dropped changes no other reader's updates or credit.
- Once the feed has closed for a shutdown, it accepts no tick. A reader is only counted as having missed nothing if its connection has then taken all of its volumes, highs, lows and halts.

**Those rules don't keep a reader that's behind from being dropped when memory is short.** Any tick, `subscribe` or `unsubscribe` may first drop such readers to make room, even ones that have nothing to do with it. Of memory, only this is proved:

- A reader is dropped for memory only after a check of memory has failed, and departed readers were found to have nothing left to free.
- A reader that doesn't count as behind is never dropped for memory, whatever took it. Of those that do, the first to go is the one that has had the most updates waiting since it last caught up.
- A new symbol or subscription is refused for memory only once no reader counts as behind, and departed readers were found to have nothing left to free.
- However many readers leave or are dropped, their updates and subscriptions are freed at most 4,000 at a time.

Proved, of the connections:

- A reader joins only after a check of memory has passed, which leaves some spare for a burst, and the feed was found open, and leaves the feed when its connection ends. Its connection takes only its own updates, and only grants, subscribes and unsubscribes as its lines asked.
- A tick is published at most once, as it was parsed, and none is published after a refused line. When a line is refused, or a timeout or a shutdown stops a publisher that was being served, the count is that of its ticks that were accepted. One that has had any accepted is never left to a last line with no count.

It's also proved that no index, lookup or sum in this code fails, apart from counters that would take centuries to overflow. A few numbers are checked at run time instead: the total of waiting updates, a symbol's total volume and its position, a table's size in bytes and the sums that schedule readers' turns.

The proofs stop at the parser on the way in, and at the outbox on the way out. These are only tested:

- Reading and writing lines, that each good line is acted on, that credit counts as soon as it arrives or has its turn, the count in the reply to `sync`, and that what's taken from an outbox reaches the socket.
- That an outbox is emptied in time, so that a reader that keeps up gets every tick. It depends on waking the connection and on the order in which tasks run, and is tested with up to 200 publishers that burst at once. A reader that takes lines more slowly than a long burst brings them does get summaries, whatever its credit.
- That busy publishers take turns, and that a stuck reader holds nobody up. The feed does pause as a slow reader's tables grow, for up to about 0.2 s near the limit on waiting updates.
- That readers who catch up together take turns, and only briefly delay a publisher, a reader that keeps up or one with little waiting. It's tested with up to 2,000 of them, and in a shutdown with 500.
- That departed readers' updates and subscriptions do get freed, and that everyone is served between the steps. The table of all subscribed symbols grows and shrinks in one step, which took up to 0.2 s with 4 million of them.
- That readers that don't want a tick don't slow it down.
- That a reader over the limit on waiting updates is dropped.
- Which readers count as behind, and so that one that keeps up isn't among them.
- That a known symbol's tick, even a halt, takes no memory beyond its updates.
- That the checks of memory leave enough room, fail only when it's really short, and notice all that departed readers still hold.
- That ended subscriptions give their memory back, even if their reader stays. Tables shrink by halves, so what's left can take up to twice what a new list would.
- The sizes of the limits, the timeouts, and how a connection ends.
- That a signal closes the feed, a shutdown's timing, the words of its last lines, and that a reader that has caught up isn't told that it lost updates. That the exit is within 10 s even with gigabytes waiting was only tried by hand.

It runs on one core, and each reader that wants a tick, fast or slow, adds 0.1 to 0.3 µs to it. With 5,000 symbols, that came to about 2.5 million ticks a second for one reader of every symbol, 45,000 for a hundred, and 1.6 million for 500 stalled subscribers with 20 symbols each.

A known symbol takes about 200 bytes for good, and a subscription up to about 350. Only 70% of the memory limit is used for data, so allow about 600 MB for 2,000,000 symbols, besides what the readers need. A reader that keeps up takes about 10 KB.

Serving many readers at once takes time. When 500 readers, each with 30,000 symbols waiting, all granted ample credit together, they took about 12 s to catch up, and a publisher or a fast reader waited about 0.1 s at most. One that sent them 2,000 ticks a second meanwhile stayed within 0.3 s. In a shutdown, such a crowd can run out of time.

## The files

- src/tick.stet and src/update.stet have the ticks, and how they merge.
- src/backlog.stet has a reader's waiting updates, and src/reader.stet its credit. src/doubling.stet says when tables grow and shrink.
- src/market.stet has each symbol's totals and halt, and src/subscriptions.stet who wants which symbol.
- src/feed.stet hands ticks to the readers that want them, and src/memory.stet decides when the slowest must go. src/leftovers.stet holds departed readers' updates until they're freed.
- src/time_sharing.stet says how everyone shares the core. src/pacing.stet has the publishers' rounds, and src/catching_up.stet the batches of readers that catch up.
- src/shutdown.stet closes the feed at a signal, and has a shutdown's time limits.
- src/digest.stet says what updates mean, for the claims.
- src/wire.stet has the lines, and src/publishing.stet and src/reading.stet the connections. src/sending.stet sends a reader's updates.
- The tests in src/scenes/ run the server on a simulated network, src/reading.tests looks inside its feed, and the scripts in test/ run the real build at its limits. They need about 13 GB of memory. The one in slow/ is run by hand.

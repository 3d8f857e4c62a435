# Reviews

The four bugs below have since been fixed, and a publisher that times out is now given its count.

## 2027-01-06, at ac2b701

Two bugs, both about memory. I saw no wrong price, volume, halt or turn.

Tried on the built server, with nothing wrong:
- 60 random sessions of every command, each ending in SIGTERM, against a separate model (43,300 lines).
- Odd prices, volumes, symbols and line lengths, half-sent lines and the 60 s timeouts.
- 400,000 new days of a halted symbol, with 80 stalled or stuck subscribers beside two fast readers, at 64M, 256M and 2G.
- A quiet publisher among 20 busy ones, joining during a burst, 500 readers subscribing at once, and SIGTERM while eight publishers send.

### Bugs

**1. Halts on a full server cut off the readers that keep up.**

Input, with `STET_MEMORY=64M`, and every client reading all the time:
1. Publish `trade A 1 1`, and one trade for each of 100,000 symbols of 21 characters.
2. Twenty readers each send `subscribe A` and `credit 100000000`.
3. More readers, with ample credit, subscribe to 5,000 symbols of their own, one reader after another, until one gets `error server full`. That was the 13th.
4. Halt the 100,000 symbols, to which nobody is subscribed. All are accepted.
5. Publish `trade A 1 1` 2,000 times, in one write.

Right answer: all twenty get the 2,000 trades, as they do if step 4 is left out. NOTES.md says that a reader that has credit and keeps reading isn't behind, that it gets every tick unless it's over 20,000 updates behind (rule 6), and that memory is left spare for it.

What it did: 18 got one trade and then `error too far behind`, another got that after 683 trades, and one got them all. With 70,000 halts, 14 were cut off. At 48M, all twenty were. I didn't see it at 256M, 512M or 1G.

**2. A reader that narrows its list doesn't give the memory back, so a nearly empty server is "full".**

Input, with `STET_MEMORY=64M`: readers connect one after another. Each has ample credit, subscribes to `S0` through `S4999`, unsubscribes from all but `S0`, reads every line and stays connected.

Right answer: all are served, up to the limit on connections, and new symbols are accepted. README.md says that a subscription takes up to about 350 bytes, and there are never more than about 5,200 at once, which is under 2 MB.

What it did: the 88th reader got `error server full`. Five seconds later, with 87 subscriptions, nothing waiting and no symbol ever published, `trade NEW 1 1` got `error too many symbols, accepted 0`. The process held 37 MB. If each reader also unsubscribes from `S0` and subscribes to it again, 160 are served in 7 MB, and the trade is accepted. With lists of 100,000 symbols, the 29th reader is refused at 256M, and the 136th at 1G.

### For the owner to decide

Each of these is as README.md or NOTES.md describes, or is left open there. I saw each happen.

- **A `newday`'s snapshot isn't always the next update,** as the ticket asked. A subscriber that had no credit during `trade A 10 5`, `halt A` and `newday A` gets the old day's trade and halt first. This is NOTES.md's first open question.
- **A halted symbol can look as if it's trading.** If a subscriber's credit runs out at a snapshot, the `halt` after it waits for the next grant.
- **Symbols are never forgotten, and `newday` ends the daily restart that cleared them.** With symbols that expire, such as options, the server will reach 2,000,000, or about 188,000 at 64M. Then each new symbol ends its publisher's connection, until a restart.
- **A restart forgets the day's totals and halts, and nothing says so.** A symbol that was halted comes back as `snapshot Q volume=0`, with no `halt`.
- **A halt can wait behind many stale ticks.** A reader that granted ample credit and paused during a burst of one symbol read 52,001 of its lines before another symbol's halt.
- **Many halts can shut out new readers of every symbol.** At 512M, with 2,000,000 symbols and 100,000 halted, `credit 0` got `error server full` until they resumed.
- **A subscriber that has yet to grant credit counts as behind.** When new symbols filled the memory, one with just its snapshot waiting got `error too far behind`.
- **A publisher that stalls for 60 s in the middle of a line gets `error timed out` with no `accepted N`,** so it isn't told where to start again.
- **Anyone who can reach the publishers' port can erase a symbol's totals** with `newday`, and that can't be undone.

## 2027-01-07, at 224d26e

Two more bugs, both with hundreds of readers. In each, the readers that lose updates are told so. I didn't try the bugs above again, and the code hasn't changed since.

Tried on the built server, with nothing wrong:
- Both ports full, at 64M, at 1G and with 1,024 file descriptors. Newcomers were refused, and took no quiet client's place. SIGTERM with 2,730 clients on each port.
- A burst to 2,700 fast readers, `sync` in the middle of 20 million ticks, and subscribing with credit in one write during a burst.
- 200 runs at limits from 24M to 300M, with up to 30 stalled readers piling up symbols, resumes or new days. The server never died, and a fast subscriber was never dropped or sent a summary. Also 660 stuck subscribers on a full server.
- 400,000 ticks with a grant for each, and 40,000 connections that came and went. Memory stayed at 2 to 3 MB.
- Floods of `credit 0`, `subscribe` and `sync`, publishers that close their sending side, symbols such as `HTTP/1.1`, SIGINT and a second SIGTERM.

### Bugs

**1. The server lets in more readers than it can feed, and then cuts off every one.**

Input, with `STET_MEMORY=512M`, and every client reading all the time:
1. Twenty readers each send `subscribe A` and `credit 100000000`.
2. Publish `trade A 1 1`, and one trade for each of 1,990,000 symbols of 21 characters. All are accepted.
3. 1,300 more readers each send `credit 100000000`. All get `ready`.
4. Publish `trade A 1 1` 2,000 times, in one write.

Right answer: every reader that got `ready` gets the 2,000 trades, and any for which there's no room gets `error server full` at step 3. None is behind or has more than 2,000 updates waiting (rule 6), and NOTES.md says that memory is left spare for readers that keep up. With 1,000 readers at step 3, all 1,020 get every trade.

What it did: all 1,320 got `error too far behind`, the first twenty too, in three runs of three. So did all the readers with 1,100 or 1,200 at step 3. A burst of just 100 trades cut off 1,257. At 256M, with symbols published until one was refused, 581 of 680 were cut off. I didn't see it at 600M, which README.md advises for this many symbols. Unlike the first review's bug 1, it needs no halt, and no subscription has been refused.

**2. Slow readers that catch up together freeze the feed, and in a shutdown they cost other readers their updates.**

Input, with no memory limit set (it takes 4 GB):
1. 500 readers each send `credit 0`, and twenty others each send `subscribe S1`.
2. Publish `quote SYMBOL 10.25 10.5` for `S0` through `S29999`, and then `trade S1 10 5`.
3. Send SIGTERM. The 500 at once send `credit 1000000`, and keep reading.
4. One second after the signal, the twenty each send `credit 10`, and keep reading.

Right answer: each of the twenty gets its snapshot, its summary and `error shutting down`, as it does if the 500 grant nothing. It has two updates waiting, and gave credit with 4 s to spare. README.md says that readers can still grant credit in those 5 s, and rule 7 that a slow reader never holds up another, or the publisher.

What it did: all twenty got no update, and then `error shutting down, updates lost`, in four runs of four. About 300 of the 500 got no update either. The publisher's last line, which is to come at once, took 3.5 to 4.7 s. With no signal, the same grants kept a trade from a fast subscriber for 11 s.

It depends on the machine's speed. With 20,000 symbols, the twenty lost their updates in two runs of four, and with 10,000 they didn't, until there were 1,000 slow readers. README.md gives a publisher's wait of 1.6 s for 5,000 symbols, but doesn't say that a shutdown can lose updates this way.

### For the owner to decide

Each of these follows from a rule in NOTES.md. I saw each happen.

- **A slow screen that never stops reading can be reset.** With ample credit and a feed of 2,000 ticks a second, all four readers that took 500 bytes a second were reset, and two of four that took 2,000. Their sockets counted as full for 60 s. One that took 1,000 bytes a second lasted, but after five minutes its prices were nearly five minutes old. At that speed, one that kept just 100 credits outstanding stayed within about 10 s. README.md doesn't advise slow screens to grant little at a time.
- **A stranger on the readers' port can do more than "slow the feed".** At 1G, 21 connections that subscribed to made-up symbols took 4 s to get a reader with one summary waiting dropped as `too far behind`, and the subscription was still refused. After about 50 more, a publisher's second symbol got `error too many symbols`, which ended its connection.

# Reviews

## 2027-01-06, at ac2b701

Two bugs, both about memory. I saw no wrong price, volume, halt or turn.

Tried on the built server, with nothing wrong:
- 60 random sessions of every command, each ending in SIGTERM, against a separate model (43,300 lines).
- Odd prices, volumes, symbols and line lengths, half-sent lines and the 60 s timeouts.
- 400,000 new days of a halted symbol, with 80 stalled or stuck subscribers beside two fast readers, at 64M, 256M and 2G.
- A quiet publisher among 20 busy ones, joining during a burst, 500 readers subscribing at once, and SIGTERM while eight publishers send.

### Bugs

**1. Halts on a full server cut off the readers that keep up.**

Input, with `STET_MEMORY=64M`, and every client reading all the time:
1. Publish `trade A 1 1`, and one trade for each of 100,000 symbols of 21 characters.
2. Twenty readers each send `subscribe A` and `credit 100000000`.
3. More readers, with ample credit, subscribe to 5,000 symbols of their own, one reader after another, until one gets `error server full`. That was the 13th.
4. Halt the 100,000 symbols, to which nobody is subscribed. All are accepted.
5. Publish `trade A 1 1` 2,000 times, in one write.

Right answer: all twenty get the 2,000 trades, as they do if step 4 is left out. NOTES.md says that a reader that has credit and keeps reading isn't behind, that it gets every tick unless it's over 20,000 updates behind (rule 6), and that memory is left spare for it.

What it did: 18 got one trade and then `error too far behind`, another got that after 683 trades, and one got them all. With 70,000 halts, 14 were cut off. At 48M, all twenty were. I didn't see it at 256M, 512M or 1G.

**2. A reader that narrows its list doesn't give the memory back, so a nearly empty server is "full".**

Input, with `STET_MEMORY=64M`: readers connect one after another. Each has ample credit, subscribes to `S0` through `S4999`, unsubscribes from all but `S0`, reads every line and stays connected.

Right answer: all are served, up to the limit on connections, and new symbols are accepted. README.md says that a subscription takes up to about 350 bytes, and there are never more than about 5,200 at once, which is under 2 MB.

What it did: the 88th reader got `error server full`. Five seconds later, with 87 subscriptions, nothing waiting and no symbol ever published, `trade NEW 1 1` got `error too many symbols, accepted 0`. The process held 37 MB. If each reader also unsubscribes from `S0` and subscribes to it again, 160 are served in 7 MB, and the trade is accepted. With lists of 100,000 symbols, the 29th reader is refused at 256M, and the 136th at 1G.

### For the owner to decide

Each of these is as README.md or NOTES.md describes, or is left open there. I saw each happen.

- **A `newday`'s snapshot isn't always the next update,** as the ticket asked. A subscriber that had no credit during `trade A 10 5`, `halt A` and `newday A` gets the old day's trade and halt first. This is NOTES.md's first open question.
- **A halted symbol can look as if it's trading.** If a subscriber's credit runs out at a snapshot, the `halt` after it waits for the next grant.
- **Symbols are never forgotten, and `newday` ends the daily restart that cleared them.** With symbols that expire, such as options, the server will reach 2,000,000, or about 188,000 at 64M. Then each new symbol ends its publisher's connection, until a restart.
- **A restart forgets the day's totals and halts, and nothing says so.** A symbol that was halted comes back as `snapshot Q volume=0`, with no `halt`.
- **A halt can wait behind many stale ticks.** A reader that granted ample credit and paused during a burst of one symbol read 52,001 of its lines before another symbol's halt.
- **Many halts can shut out new readers of every symbol.** At 512M, with 2,000,000 symbols and 100,000 halted, `credit 0` got `error server full` until they resumed.
- **A subscriber that has yet to grant credit counts as behind.** When new symbols filled the memory, one with just its snapshot waiting got `error too far behind`.
- **A publisher that stalls for 60 s in the middle of a line gets `error timed out` with no `accepted N`,** so it isn't told where to start again.
- **Anyone who can reach the publishers' port can erase a symbol's totals** with `newday`, and that can't be undone.

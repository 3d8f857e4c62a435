# Notes

## Open questions
None.

## Rules that must always hold
For a subscriber, rules 1 to 9 are about the ticks that were accepted during each of its subscriptions.

1. Once I've caught up, the volumes that I got for a symbol add up exactly to what was published since I joined.
2. I never miss a high or a low, and I'm never shown one that didn't happen.
3. I get every halt and every resume as a message of its own, and nothing is merged across one.
4. A busy symbol can't starve a quiet one: while mine waits, no other symbol gets two turns.
5. I'm never sent more updates than I gave credit for, even in a shutdown.
6. While I have credit and keep reading, I get every tick, unmerged and in the order published, however many publishers there are, unless I fall more than 20,000 updates behind, or my credit is still waiting among readers that are catching up.
7. Slow or stuck readers never hold up a publisher, or me. Many that go at once pause my feed for about as long at a stretch as one does. However many catch up at once, they only briefly delay a publisher, or me if I have little waiting, even in a shutdown.
8. If I've had `ready` and keep up, which means that I'm not behind, I'm never dropped for memory, whatever took it. Nobody is dropped or refused for memory that a departed reader has yet to give back, or for that of subscriptions that have ended, except that a narrowed list may take up to twice the memory of a new one.
9. If I had joined and my last line is exactly `error shutting down`, my volumes, highs, lows and halts cover every tick that was accepted since I joined.
10. A snapshot covers exactly the quotes and trades of its own symbol's trading day, up to the moment when it was taken, whatever `newday` other symbols have had. While I'm subscribed and caught up, my latest snapshot and the updates after it give exactly that day's volume, highs, lows and last prices, and whether the symbol is halted. No tick is missed or counted twice, whenever I subscribed.
11. As a subscriber, I never get, or spend credit on, a tick that was accepted while I wasn't subscribed to its symbol, except through a snapshot and its halt.

## Other rules
Ticks and updates:
- Symbols are case-sensitive. Prices may be zero or negative, are never rounded, and go out without trailing zeros.
- A repeated halt, a resume with no halt, a bid above the ask, and quotes and trades during a halt are all passed on.
- A halt or a resume waits behind its own symbol's earlier ticks, and goes out on that symbol's turn.
- So does a snapshot or an `unsubscribed`. Nothing merges into or across one, not even another empty snapshot.
- A trade that would take a summary's volume past 2^63 - 1 starts a new update. Unspent credit past that number is an error.

Sharing the server:
- Several publishers may connect, and each one's ticks are taken in order. Busy ones alternate in rounds of up to 2,000 ticks, or fewer if those go to over ten readers each, with the readers served in between. A `newday` counts as two ticks. Readers that don't want a tick don't slow it down.
- Readers that catch up together are served in batches, and each only waits behind those with about as much to catch up on. A grant takes effect in its batch, so ticks may merge until then, and the reader's later lines wait behind it. A new reader of every symbol waits for a batch too, if it starts with halts. Ticks for a reader that keeps up wait for none.

Limits:
- A reader's outbox holds 20,000 updates that its socket hasn't taken yet. Beyond that, its ticks merge even if it has credit.
- A reader gets `error too far behind` if more than 1,000,000 updates wait for it, which takes that many symbols, halts, new days or changes of subscription.
- A reader may have 100,000 subscriptions at once. One more gets `error too many subscriptions`.
- The server knows up to 2,000,000 symbols, and a tick for one more gets `error too many symbols, accepted N`. Any accepted tick makes its symbol known, but subscribing doesn't.
- At most 100,000 symbols can be halted at once. One more gets `error too many halted symbols, accepted N`.
- A client is disconnected after 60 s of silence before its first line or in the middle of one. A publisher then gets `error timed out, accepted N`, and a reader `error timed out`. Otherwise it may be quiet for any time.
- A publisher's refused line gets `error REASON, accepted N`. The ticks before it stand, and none after it is read. A last line with no line ending isn't published.

Memory, whose limit is set by `STET_MEMORY`:
- A reader is behind if updates wait for it because it's out of credit, or its outbox or its socket is full. One that has credit and keeps reading isn't, even in a burst.
- When memory is short, the readers that are behind get `error too far behind`, starting with the one that has been furthest behind since it last caught up. A new reader gets `error server full`, and may wait for its answer while departed readers' memory is freed.
- With no memory, a new symbol gets `error too many symbols, accepted N`, and a subscription `error server full`. Neither is refused until the readers that are behind have been dropped and their memory freed. That can include the reader that's subscribing.
- Subscriptions and new readers leave up to 10 MB spare for the readers that keep up, and symbols up to 13 MB. Room for a halt is set aside with each of the first 100,000 symbols, so a known symbol's halt is never refused for memory.
- Each port takes about 2,700 connections for each GB of the limit, if there are enough file descriptors. One more gets `error server full`, with no count.
- If there's no memory to read the next line of a publisher that has had ticks accepted, it gets `error server full, accepted N`.

# Notes

## Open questions
None.

## Rules that must always hold
For a subscriber, rules 1 to 10 are about the ticks that were accepted during each of its subscriptions.

1. Once I've caught up, the volumes that I got for a symbol add up exactly to what was published since I joined.
2. I never miss a high or a low, and I'm never shown one that didn't happen.
3. I get every halt and every resume as a message of its own, and nothing is merged across one.
4. A busy symbol can't starve a quiet one: while mine waits, no other symbol gets two turns.
5. I'm never sent more updates than I gave credit for, even in a shutdown.
6. While I have credit and keep reading, I get every tick, unmerged and in the order published, however many publishers there are, unless I fall more than 20,000 updates behind, or my credit is still waiting its turn among readers that are catching up.
7. A slow or stuck reader never holds up the publisher, or me.
8. Many stalled readers going at once pause my feed for about as long at a stretch as one does.
9. I'm never dropped for memory that a departed reader has yet to give back.
10. If I had joined and my last line is exactly `error shutting down`, my volumes, highs, lows and halts cover every tick that was accepted since I joined.
11. While I'm subscribed and caught up, my latest snapshot and the updates after it give exactly the symbol's volume, highs, lows and last prices for its trading day, and whether it's halted. No tick is missed or counted twice, whenever I subscribed.
12. As a subscriber, I never get, or spend credit on, a tick that was accepted while I wasn't subscribed to its symbol, except through a snapshot and its halt.
13. A snapshot covers exactly the quotes and trades of its symbol's trading day, up to the moment when it was taken, and nothing from an earlier day. That day began at the symbol's latest `newday`, or else when the server started.
14. A `newday` for one symbol changes no other symbol's totals.
15. However many slow readers catch up at once, they only briefly delay a publisher, or me if I have little waiting, even in a shutdown.
16. If I've had `ready` and keep up, I'm never dropped for memory that other readers, subscriptions, symbols or halts took.
17. Nobody is refused or dropped for the memory of subscriptions that have ended.

## Other rules
- Several publishers may connect. Each one's ticks are taken in order, and busy ones take turns of up to 2,000 ticks, or fewer if those go to over ten readers each, with the readers served in between. Readers that don't want a tick don't slow it down.
- Readers that catch up together take turns, and only wait for turns of about the same size as their own. A grant takes effect on its turn, so ticks may merge until then, and the reader's later lines wait behind it. A new reader of every symbol waits for a turn too, if it starts with halts. Ticks for a reader that keeps up need no turn.
- A reader whose first line is `credit` gets every symbol and no snapshots, so if it reconnects, it starts again from zero. One whose first line is `subscribe` or `unsubscribe` is a subscriber, and joins with no credit and no symbols.
- Each subscription starts with a snapshot, and then a `halt` if the symbol is halted. It ends with `unsubscribed`, behind whatever was waiting. Both are updates like any other, and nothing merges into or across one.
- A `newday` is a tick, and is counted and refused as a `resume` is. It reaches subscribers only, as an empty snapshot, and those never merge, even with each other. It counts as two ticks of a publisher's turn.
- A summary keeps three ranges: those of the trade price, the bid and the ask.
- A halt or a resume needs credit. It waits behind its own symbol's earlier ticks, and goes out on that symbol's turn.
- Quotes and trades during a halt are passed on, between the halt and the resume.
- Neither port has a sign-in or a quota. Anyone who can reach one may use it, as often as they like.
- A new reader of every symbol first gets a `halt` for each symbol that's halted, which spends credit as usual.
- A lone waiting tick goes out as itself, and not as a summary.
- A repeated halt, a resume with no halt and a bid above the ask are all passed on.
- Symbols are case-sensitive. Prices may be zero or negative, are never rounded, and go out without trailing zeros.
- A trade that would take a summary's volume past 2^63 - 1 starts a new update. Unspent credit past that number is an error.
- A reader's outbox holds 20,000 updates that its socket hasn't taken yet. Beyond that, its ticks merge even if it has credit.
- A reader gets `error too far behind` if more than 1,000,000 updates wait for it, which takes that many symbols, halts, new days or changes of subscription. When memory is short (`STET_MEMORY` sets the limit), so does the one, of those that are behind, that has been furthest behind since it last caught up, and a new reader gets `error server full`. Neither happens until departed readers' memory has been freed, so a new reader may wait for its answer.
- A reader is behind if updates wait for it because it's out of credit, or its outbox or its socket is full. One that has credit and keeps reading isn't, even in a burst. Only a reader that's behind is ever dropped for memory.
- Each port takes about 2,700 connections for each GB of that limit, if there are enough file descriptors. One more gets `error server full`.
- A reader may have 100,000 subscriptions at once. One more gets `error too many subscriptions`, and one for which there's no memory gets `error server full`.
- The server remembers up to 2,000,000 published symbols, and never forgets one. A tick for one more, or for a new one when there's no memory, gets `error too many symbols, accepted N`. Any accepted tick makes its symbol known, even a halt, a resume or a `newday`. Subscribing doesn't.
- No symbol or subscription is refused for memory until the readers that are behind have been dropped, slowest first, and their memory freed. That can include the reader that's subscribing. Subscriptions and new readers leave up to 10 MB spare for the readers that keep up, and symbols up to 13 MB. Room for a halt is set aside with each of the first 100,000 symbols, so a known symbol's halt is never refused for memory.
- At most 100,000 symbols can be halted at once. One more halt is refused.
- A publisher's refused line gets `error REASON, accepted N`. The ticks before it stand, and none after it is read. A last line with no line ending isn't published. If there's no memory to read the next line of a publisher that has had ticks accepted, it gets `error server full, accepted N`.
- A client is disconnected after 60 s of silence before its first line or in the middle of one, or of leaving its socket full. For silence, a publisher gets `error timed out, accepted N`, and a reader `error timed out`. Otherwise it may be quiet for any time.
- A reader that closes its sending side has left.
- At SIGTERM, no more ticks are accepted, and no more readers join. Each publisher gets `error shutting down, accepted N`, even in the middle of a line or before its first. A client on the readers' port that hasn't joined gets `error shutting down` at once.
- Readers that have joined then get 5 s to catch up, under the usual rules. Each gets `error shutting down` as soon as it has been sent everything, or `error shutting down, updates lost` if updates still wait after the 5 s. Neither line needs credit. A subscriber's valid `subscribe` or `unsubscribe` is ignored meanwhile.
- A client whose socket is still full about 7.5 s after the signal is reset. The server exits with 0 once no client is left, and within 10 s of the signal.

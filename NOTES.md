# Notes

## Open questions
- **Is "the volume published" counted from when a reader joins?** Assumed so. There's no history to replay, and a reader that reconnects starts again from zero.
- **Whose high and low: the trades' or the quotes'?** A summary keeps all three pairs: trade price, bid and ask.
- **Does a halt need credit?** Assumed so, since a reader has said that it can take no more. A halt waits behind its own symbol's earlier ticks, and goes out on that symbol's turn.
- **Are quotes and trades allowed during a halt?** Assumed so, since exchanges send indicative quotes and late trade reports. They're passed on, between the halt and the resume.
- **Who may publish?** Anyone who can reach the publishers' address, which is separate from the readers'. There's no sign-in.

## Rules that must always hold
1. Once I've caught up, the volumes that I got for a symbol add up exactly to what was published.
2. I never miss a high or a low, and I'm never shown one that didn't happen.
3. I get every halt and every resume as a message of its own, and nothing is merged across one.
4. A busy symbol can't starve a quiet one: while mine waits, no other symbol gets two turns.
5. I'm never sent more updates than I gave credit for.
6. While I have credit and keep reading, I get every tick, unmerged and in the order published.
7. A slow or stuck reader never holds up the publisher, or me.

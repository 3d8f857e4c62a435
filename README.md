# Conflating price ticker

A TCP price feed that gives fast readers every tick, and slow readers merged updates.

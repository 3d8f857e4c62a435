// Checks that 1,990,000 symbols fit in 512 MB. This needs an optimized server, which the scripts in
// test/ don't always get. After `stet build`:
//
//     PROGRAM=$PWD/tmp/main PORT=7000 stet run slow/most_symbols.stet
import ../test/clients { join_with, publish, repeat_lines, with_server }

fn main() {
  with_server("512M", () => {
    _readers = List.filled_by(20, _ => join_with("subscribe A\ncredit 100000000\n"))
    trades = repeat_lines(1_990_000, i => "trade {i.zero_pad(21)} 1 1")
    publish("trade A 1 1\n{trades}", "accepted 1990001\n")
  })
}

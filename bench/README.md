# Benchmarks
Build one with `stet build bench/main.stet -o tmp/bench`. The top of each file gives its arguments.
All these times are for one core, with no real network.

main.stet times a `Cluster`, and as_bytes.stet does the same with every message encoded and decoded.
`save` hashes the state, which takes about 55 ms for each GiB, and the hashes add about 22 bytes to
a message that carries parity. The checksum is only worked out when a message is encoded or decoded,
and adds about 50 ms for each GiB that's sent, in all.

| Milliseconds | All the saves | Then the messages | Or those as bytes |
|-|-|-|-|
| A checkpoint of 1,600 workers and 1.6 GiB | 90 | 190 | 400 |
| Rebuilding 16 of those workers | | 7 | 19 |
| A checkpoint of 64 workers and 4 GiB | 200 | 250 to 600 | 620 to 1,100 |
| A checkpoint of 16,000 workers and 62 MiB | 10 | 80 | 170 |

lossy.stet loses one message in a thousand, and has every worker try again whenever the network goes
quiet. With 64 workers and 4 GiB, a checkpoint lost about 100 messages, and took two or three rounds
of tries.

share_out.stet times a recovery that shares out a machine's 16 workers, in groups of 4. That took
about 20 ms with 1,600 workers and 1.6 GiB, and 15 ms with 16,000 small ones. Each worker that moves
looks at every listed machine, so placing 8,000 workers among 8,000 machines took 1.7 s.

many_buffers.stet gives two workers a million buffers of 1,400 bytes each. With states of 256 MiB, a
checkpoint took 0.3 s and a rebuild 0.5 s, and twice the bytes took twice as long. In a shuffled
order they took 1.5 and 1.9 s, and eight times the bytes took about 11 times as long.

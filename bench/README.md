# Measurements
Run the commands below from the package's top. The times and the memory were measured by hand.

## Evictions and requests
| A month's readers, as a share of the slots | 50% | 75% | 90% | 100% |
|-|-|-|-|-|
| Readers evicted | under 0.001% | 0.4% | 3.4% | 7.6% |

| Slots, with an allowance of 5 | 20,000 | 1 million | 10 million |
|-|-|-|-|
| A request, on one core of an AMD EPYC | 17 ns | 55 ns | 65 ns |
| With `prefetch`, eight requests ahead | 18 ns | 25 ns | 30 ns |

To measure your own, run `stet build bench/main.stet -o tmp/bench && tmp/bench 1000000`. A large table's time is mostly spent waiting for memory, so it varies with what else the machine is doing. `Meter.new` fills the whole table at once, in huge pages where the system has them.

newspaper.stet plays three months of a large newspaper, with 5 million readers and 20 million requests a month, answered one at a time. In 10 million slots, which take 220 MB, a request takes about 60 ns. Run it with `stet build bench/newspaper.stet -o tmp/newspaper && tmp/newspaper 10000000 5000000`.

## Saving and restoring
These figures are for ten million slots with an allowance of 5. Readers have opened three articles on average, or between four and five in the full table.

| Records | The save | Saving to a file | One piece | Restoring | Peak memory |
|-|-|-|-|-|-|
| 10 | 246 bytes | 0.01 s | 2 µs | 0.1 s | 221 MB |
| 5 million | 105 MB | 0.1 s | 30 µs | 1.1 s | 221 MB |
| 10 million | 238 MB | 0.2 s | 35 µs | 2.2 s | 221 MB |

A slower disk adds to those times. To measure your own, run `stet build bench/restart.stet -o tmp/restart`, then `tmp/restart save tmp/save 10000000 5000000`, and then the same with `restore`.

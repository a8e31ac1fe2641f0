# The processor and its files

There are sixteen 32-bit registers, of which r0 is always zero, and 65,536 words of data memory, whose addresses wrap. Numbers are unsigned. Code is apart from data, and has up to 1,048,576 instructions of four bytes each. Calls use a return stack of 65,536 entries that code can't read, so no code address is ever data. At reset, the instruction at address 0 runs, with every unit awake and all else zero.

| Instruction | Cycles | Units | What it does |
|-|-|-|-|
| `add`, `sub`, `and`, `or`, `xor`, `shl`, `shr`, `less` `rD, rA, rB` | 1 | | arithmetic that wraps; a shift uses rB's low five bits; `less` gives 1 or 0 |
| `mul rD, rA, rB` | 2 | multiplier | |
| `div`, `rem` `rD, rA, rB` | 12 | divider | by zero, they give all ones and rA |
| `vadd rD, rA, rB` | 1 | vector | adds four bytes to four bytes |
| `vdot rD, rA, rB` | 3 | vector, multiplier | the dot product of those bytes |
| `crc rD, rA, rB` | 4 | checksum | continues the CRC-32 in rA with rB's bytes |
| `addi rD, rA, N` | 1 | | N is from -32768 to 32767 |
| `load`, `store` `rV, rBase, N` | 2 | | the word at rBase + N |
| `in rD`, `out rA` | 1 | | reads the sensor, or sends a value |
| `delay N` | N | | N is from 1 to 16777215 |
| `jump L`, `bz rA, L`, `bnz rA, L`, `call L`, `ret` | 2 | | |
| `halt` | 1 | | |
| `sleep UNITS` | 1 | | switches them off, as in `sleep vector+divider` |
| `wake UNITS` or `wake UNITS, N` | 1 + N | | starts to wake them, and then stalls for N cycles |

A sleep or a wake takes effect after its first cycle, and does nothing to a unit that's already in that state. A unit is ready once its wake time has passed, and it leaks during both instructions and while it wakes. Nothing waits for it: using it any sooner is a fault.

## Assembly text
Each line has an optional `label:`, an instruction and a `; comment`. The last line needs no newline. See examples/watch.s.

## Images
An image is a series of little-endian 32-bit words: the letters `DOZE`, the number of instructions, the instructions, and the CRC-32 of all that. src/encoding.stet gives each instruction's bits.

## The table of costs
See examples/costs.txt. The row for `core` has the energy of a cycle, apart from the units. Each unit's row has its leak per cycle, its wake time in cycles, and the energy of one sleep and wake. Energies are whole femtojoules up to 4294967295, and a wake time is at most 65535. All five rows are needed.

A table has to end with a newline (LF or CR LF), whatever its last line holds, even a comment. One that doesn't is refused, since it may have been cut off.

A *full cycle* costs the core's energy and all four leaks. A unit's break-even time is

    (energy of a sleep and wake + 2 full cycles) / leak per cycle

rounded down. Only the time from the sleep to the wake counts toward it, and not the time spent waking.

# Notes

## Open questions about the spec
- The spec gives no processor, image format or table format, so all three are invented here. The processor has no interrupts and no indirect jumps, and its units keep no data. Real firmware with any of those would need more from the pass.
- Does the table give the break-even time? Here it's worked out from the costs, and it includes the energy of the two inserted instructions.
- Does a `halt` end an idle stretch? Here it does, so nothing is put to sleep just before one.

## Rules that must always hold
1. No instruction uses a unit that is asleep or still waking, on any path.
2. A unit is put to sleep only where even the shortest idle stretch exceeds its break-even time.
3. Removing the inserted instructions gives back the original instruction sequence.
4. The new firmware computes what the old one did.
5. A run that reaches `halt` never takes more energy than it did before.
6. A damaged image or table is refused, and a command that fails leaves no half-written image.

## Other rules
- Any branch is taken to go either way, so a loop counts for its shortest pass. A unit stays awake in a loop that could leave for a use at any time.
- A routine that never uses a unit, even through its calls, counts for its shortest run, and returns only to its caller. One that does use it has to suit all its callers, so a distance through it is to whichever caller needs the unit soonest. That may be shorter than any real path, and is never longer.
- Routines that jump into each other count as one.
- No jumps are added. So all the jumps to one label have a unit in the same state, and so do all the calls of a routine that uses it.
- A wake stalls only right after an instruction or a call that's long enough for the sleep through it to pay for the stall. A shared wake stalls for the longest that any of its units needs.
- A unit whose leak is 0 is never put to sleep.
- Code that nothing reaches is kept, with nothing inserted.
- `gate` refuses an image that already has a sleep or a wake, or whose result wouldn't fit the address space.
- `gate`, `check` and `list --distances` refuse an image in which a path runs past the last instruction or returns without a call.
- `check` is stricter than the processor. It refuses a wake of a unit that may be awake, and paths that meet with a unit in different states, unless they meet at its sleep or in a routine that leaves it alone.
- The estimate is for one run, with sensor readings that are random and depend only on `--seed`. A run that's stopped just after a sleep can show a loss. If the return stack overflows, the report says so and covers the run until then.
- An output may not be one of the command's inputs.

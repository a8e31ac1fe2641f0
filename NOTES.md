# Notes

## Open questions about the spec
- Should routines that share only an error handler count as one? For now they do, like any that jump into each other. So if a caller of one has a unit asleep, none of them gets a switch for it, and a waiting routine among them can still lose its saving. A `halt` of its own avoids that. Telling them apart would also change the listed distances, and what `check` accepts.

## Rules that must always hold
1. No instruction uses a unit that is asleep or still waking, on any path.
2. A unit is put to sleep only where even the shortest idle stretch exceeds its break-even time.
3. Removing the inserted instructions gives back the original instruction sequence.
4. The new firmware computes what the old one did.
5. A run that reaches `halt` never takes more energy than it did before.
6. A damaged image or table is refused, and a command that fails leaves no half-written image. A good table that's cut off at any byte is either refused, or gives the same costs as the whole one. But a table has no checksum, so a changed digit can't be seen.
7. `list --distances` leaves a unit off a reachable instruction's line only if no path from there uses it.
8. No listed distance is longer than a real path to that unit's next use.
9. Each number in an accepted table is used exactly as it's written.
10. Whatever the sensor reads, a run that leaves a loop listed with `passes N` has run its closing `bnz` exactly N times since entering it.
11. With `--count-loops`, rules 1 to 9 hold on every path on which counted loops make their N passes, whichever way the other branches go. Without it, no loop is counted, and they hold on every path.
12. `gate --keep` adds nothing between a stretch's first instruction and its last, and a jump, branch or call from one kept instruction to another still leads straight to it. The code on a detour, which README.md defines, is kept too. So a kept stretch that calls nothing, or only kept routines, takes exactly as many cycles as before, detours included.

## Other rules
- The processor, the image format and the table format are the invented ones in PROCESSOR.md. The processor has no interrupts and no indirect jumps, and its units keep no data.
- The break-even time is worked out from the table's costs, and includes the energy of the two inserted instructions.
- A `halt` ends an idle stretch, so nothing is put to sleep just before one.
- Any branch but a counted loop's closing `bnz` is taken to go either way, so an ordinary loop counts for its shortest pass. A unit stays awake in a loop that could leave for a use at any time, unless each pass has room for a sleep and a wake.
- With `--count-loops`, entering a counted loop counts for N times its shortest pass, for each unit that the loop and its calls neither use nor switch. From inside, the current pass may be the last. README.md says which loops count.
- A sleep or a wake just above a counted loop's label is part of the loop only if a jump or a branch in the loop leads to it, or to one above it.
- Once `gate` has put a unit's sleep inside a counted loop, or in a routine that it calls, that loop and those around it are ordinary for the unit. So a wake above them can rely on only one pass.
- `gate` switches a unit in a routine that never uses it only if the unit would otherwise be awake at every call of it, and kept code can't call it, however deep. It's then gated like a routine that uses the unit, so a sleep may start before the call, or go on past the return.
- For nested calls, that's decided from the outside in. So a routine that's called from the middle of such a sleep has a caller with the unit asleep. Recursive calls don't count, and nor do those that nothing reaches.
- A routine that never uses or switches a unit, even through its calls, counts for its shortest run, and returns only to its caller. One that does has to suit all its callers, so a distance through it is to whichever caller needs the unit soonest. That may be shorter than any real path, and is never longer.
- Routines that jump into each other count as one. So a counted loop is ordinary for a unit if it calls a routine that shares code with one that uses the unit, and for every unit if the code is shared with the routine that starts at reset. It's still listed with its passes.
- Inside a routine that never uses a unit, the listed distance is the shortest run through its return, plus the least distance just after any call of it. Each unit has its own nearest caller. A call that nothing reaches, or that never returns, doesn't count.
- A unit isn't listed where every path halts or loops forever without a use. But a routine that uses or switches it, or the one that starts at reset, may show a shared routine's lower bound there.
- A distance of more than 2^60 cycles is listed as 2^60, which is 1152921504606846976.
- `gate` adds only sleeps and wakes, and no jumps. So all the jumps to one label have a unit in the same state, and so do all the calls of a routine that uses or switches it. A unit may stay awake for good in an idle loop that a branch leads straight into.
- A wake stalls only right after an instruction, a call, a counted loop or a kept stretch that's long enough for the sleep through it to pay for the stall. A shared wake stalls for the longest that any of its units needs.
- A unit that can't sleep through a counted loop within `--max-stall` keeps its sleep in each pass, as the watch's multiplier does in `gather` with `--max-stall 0`.
- A unit is in one state all along a path through a kept stretch, unless a routine that it calls switches it. A sleep that would have gone inside goes as soon after as it can, and a wake as late before, unless it can stall after. Either is dropped if the sleep is then too short.
- A stall after a stretch is paid for by the shortest run to that way out, from any way in and by any detour. If one way out can't have the stall that it needs, the wake goes before the stretch. A stretch that calls a routine that uses the unit counts as using it.
- If a stretch ends by a jump, a branch or a return, the stall goes where that leads. Other paths to that place then stall too, so each of their sleeps has to be long enough, or the wake goes before the stretch.
- Kept code has no room for a switch before a jump or a call, or after a return. So if a unit is awake in it, the unit is also awake at every other jump to the same label, and at every other call of the same routine if that uses it. That can keep it awake through a second stretch that doesn't use it.
- A switch may go just below the label of a stretch's first instruction, unless a kept jump, branch or call leads there, even one that nothing reaches.
- Detours go by the instructions alone. One may start at a kept jump that nothing reaches, and it steps over a call even if that never returns.
- FROM and TO are decimal digits alone, of any length. A TO that's too large for any image is refused like any other that's past the end.
- Each search for a unit's sleeps revises at most 2^24 distances exactly, and one at a label counts for each way into it. After that it takes them to be as short as can be, so the unit may stay awake where a sleep would have paid. Random images of nearly a million instructions need up to about a twentieth of that. With `--count-loops`, it may revise as many again of the distances to a use, as loops become ordinary. After that the unit may wake sooner, or stall for longer, than it had to.
- A unit whose leak is 0 is never put to sleep.
- Code that nothing reaches is kept, with nothing inserted. Its lines list only the units that they use themselves, at 0.
- `gate` refuses an image that already has a sleep or a wake, or whose result wouldn't fit the address space.
- `gate`, `check`, `list --distances` and `list --count-loops` refuse an image in which a path runs past the last instruction or returns without a call.
- `check` is stricter than the processor. It refuses a wake of a unit that may be awake, and paths that meet with a unit in different states, unless they meet at its sleep or in a routine that leaves it alone. A sleep of a unit that's already asleep has to outlast the break-even time by itself.
- `check` says "On every path" with `--count-loops` too, where it means those of rule 11.
- `check` covers rules 1 and 2 alone. It accepts a stall or a repeated sleep that costs more than it saves, which `gate` never writes.
- The estimate is for one run, with sensor readings that are random and depend only on `--seed`. A run that's stopped just after a sleep can show a loss. If the return stack overflows, the report says so and covers the run until then.
- `--steps` and the reported number of instructions leave out sleeps and wakes.
- `gate` saves its image before the trial run, so the new image is in place even if the report is lost.
- An output may not be one of the command's inputs.
- If `gate`'s output is the same file as standard output, as with `-o /dev/stdout`, its report goes to standard error.
- `asm` refuses a carriage return in the middle of a line, even in a comment.

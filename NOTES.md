# Notes

## Rules that must always hold
1. No instruction uses a unit that is asleep or still waking, on any path.
2. A unit is put to sleep only where even the shortest idle stretch exceeds its break-even time.
3. Removing the inserted instructions gives back the original instruction sequence.
4. The new firmware computes what the old one did.
5. A run that reaches `halt` never takes more energy than it did before.
6. A damaged image or table is refused, and a command that fails leaves no half-written image. A good table that's cut off at any byte is either refused, or gives the same costs as the whole one.
7. `list --distances` leaves a unit off a reachable instruction's line only if no path from there uses it.
8. No listed distance is longer than a real path to that unit's next use.
9. Each number in an accepted table is used exactly as it's written.
10. Whatever the sensor reads, a run that leaves a loop listed with `passes N` has run its closing `bnz` exactly N times since entering it.
11. With `--count-loops`, rules 1 to 9 hold on every path on which counted loops make their N passes, whichever way the other branches go. Without it, no loop is counted, and they hold on every path.
12. `gate --keep` adds nothing between a stretch's first instruction and its last, and a jump, branch or call from one kept instruction to another still leads straight to it. The code on a detour, which README.md defines, is kept too. So a kept stretch that calls nothing, or only kept routines, takes exactly as many cycles as before, detours included.

## Other rules

**Sleeps and wakes**
- The processor has no interrupts and no indirect jumps, and its units keep no data.
- A unit whose leak is 0 is never put to sleep.
- `gate` adds no jumps. So all the jumps to one label have a unit in the same state, and so do all the calls of a routine that uses or switches it. A unit may stay awake for good in an idle loop that a branch leads straight into.
- A unit stays awake in a loop that could leave for a use at any time, unless each pass has room for a sleep and a wake.
- A wake stalls only right after an instruction, a call, a counted loop or a kept stretch that's long enough for the sleep through it to pay for the stall. A shared wake stalls for the longest that any of its units needs.
- Code that nothing reaches gets no sleep or wake. Its lines list only the units that they use themselves, at 0.
- Each search for a unit's sleeps revises at most 2^24 distances exactly, and one at a label counts for each way into it. After that it takes them to be as short as can be, so the unit may stay awake where a sleep would have paid. Random images of nearly a million instructions need up to about a twentieth of that. With `--count-loops`, it may revise as many again of the distances to a use, as loops become ordinary. After that the unit may wake sooner, or stall for longer, than it had to.

**Routines**
- A routine that never uses or switches a unit, even through its calls, counts for its shortest run, and returns only to its caller. One that does has to suit all its callers, so a distance through it is to whichever caller needs the unit soonest, which may be shorter than any real path.
- A waiting routine that gets a switch is gated like one that uses the unit, so a sleep may start before the call, or go on past the return. Nested ones are decided from the outside in, so one that's called from the middle of such a sleep has a caller with the unit asleep. Recursive calls don't count, and nor do those that nothing reaches.
- Any routines that jump into each other count as one. So a counted loop is ordinary for a unit if it calls a routine that shares code with one that uses the unit, and for every unit if the code is shared with the routine that starts at reset. It's still listed with its passes.

**Counted loops**
- A sleep or a wake just above a counted loop's label is part of the loop only if a jump or a branch in the loop leads to it, or to one above it.
- Once `gate` has put a unit's sleep inside a counted loop, or in a routine that it calls, that loop and those around it are ordinary for the unit. So a wake above them can rely on only one pass.

**Kept stretches**
- FROM and TO are decimal digits alone, of any length. A TO that's too large for any image is refused like any other that's past the end.
- Detours go by the instructions alone. One may start at a kept jump that nothing reaches, and it steps over a call even if that never returns.
- A unit is in one state all along a path through a kept stretch, unless a routine that it calls switches it. Kept code has no room for a switch before a jump or a call, or after a return. So if a unit is awake in it, the unit is also awake at every other jump to the same label, and at every other call of the same routine if that uses it. That can keep it awake through a second stretch that doesn't use it.
- A switch may go just below the label of a stretch's first instruction, unless a kept jump, branch or call leads there, even one that nothing reaches.
- A sleep is dropped if it's too short once it, or its wake, has moved out of a stretch.
- Each way out of a stretch has to pay for its own stall, by the shortest run to it from any way in and by any detour. After a jump, a branch or a return, the stall goes where that leads, so the other paths to that place stall too, and each of their sleeps has to be long enough. If any stall can't be had, the wake goes before the stretch. A stretch that calls a routine that uses the unit counts as using it.

**`list --distances`**
- Inside a routine that never uses a unit, the listed distance is the shortest run through its return, plus the least distance just after any call of it. Each unit has its own nearest caller. A call that nothing reaches, or that never returns, doesn't count.
- A unit isn't listed where every path halts or loops forever without a use. But a routine that uses or switches it, or the one that starts at reset, may show a shared routine's lower bound there.
- A distance of more than 2^60 cycles is listed as 2^60, which is 1152921504606846976.

**`check`**
- `check` is stricter than the processor. It refuses a wake of a unit that may be awake, and paths that meet with a unit in different states, unless they meet at its sleep or in a routine that leaves it alone. A sleep of a unit that's already asleep has to outlast the break-even time by itself.
- It accepts a stall or a repeated sleep that costs more than it saves, which `gate` never writes. With `--count-loops`, its "On every path" means the paths of rule 11.

**The estimate**
- The sensor's readings are random, and depend only on `--seed`. `--steps` and the reported number of instructions leave out sleeps and wakes.
- A trial run that's stopped just after a sleep can show a loss. If the return stack overflows, the report says so and covers the run until then.
- `gate` saves its image before the trial run, so the new image is in place even if the report is lost.

**What's refused**
- `gate` refuses an image that already has a sleep or a wake, or whose result wouldn't fit the address space.
- `gate`, `check`, `list --distances` and `list --count-loops` refuse an image in which a path runs past the last instruction or returns without a call.
- `asm` refuses a carriage return in the middle of a line, even in a comment.

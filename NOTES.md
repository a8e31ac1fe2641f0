# Notes

## Open questions about the spec
- The spec gives no processor, image format or table format, so all three are invented here. The processor has no interrupts and no indirect jumps, and its units keep no data. Real firmware with any of those would need more from the pass.
- Does the table give the break-even time? Here it's worked out from the costs, and it includes the energy of the two inserted instructions.
- Does a `halt` end an idle stretch? Here it does, so nothing is put to sleep just before one.

## Rules that must always hold
1. No instruction uses a unit that is asleep or still waking, on any path.
2. A unit is put to sleep only where even the shortest idle stretch exceeds its break-even time.
3. Removing the inserted instructions gives back the original instruction sequence.
4. The new firmware computes what the old one did.
5. A run that reaches `halt` never takes more energy than it did before.
6. A damaged image or table is refused, and a command that fails leaves no half-written image.

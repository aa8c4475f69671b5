# Notes

## Rules that must always hold
1. The block size never changes the mix. It's the one that I'd get a sample at a time, on any machine, even where a ramp or a play crosses a block boundary.
2. A mix that's too loud stops at full scale. It never wraps around.
3. A ramp leaves the old level at its start, is at its target at its end, and never goes outside the two.
4. The mix is as long as my longest stem. Plays give the same length, bytes and report as if I'd cut and padded each stem by hand, so a stem with plays ends where its last one does.
5. A time gives the same mix as its sample number.
6. The report gives the mix's real peak, and counts every clipped sample.
7. A mix is refused only for a reason that's true, and as over its cap just when it is. That's before anything is written, even if it's the plays that make it too large, or a WAV's header and padding.
8. A render changes nothing but the output file, and never leaves half a mix. One that's refused, or canceled midway, leaves the old mix as it was.
9. A render never replaces my sheet or a stem that's on it, however files and folders are moved or linked, apart from the two gaps that README.md gives. This comes ahead of finishing a render.
10. Stems at different sample rates are never mixed, and nor is a stem or a sheet that's seen to change during the render.
11. A comment has no hidden effect. No line break lets one hide the line after it, and commenting out one stem's line never changes the gain or the plays of another. Either the others play as they did, or the sheet is refused.
12. A player gets from my WAV the same rate and samples that the raw mix has, and the report is the raw mix's.
13. Only a name that ends in `.wav`, in capitals or small letters, gives a WAV. Under any other name the mix is raw, and none of a WAV's limits applies.
14. Memory doesn't grow with the length of a stem or a gap.
15. A canceled render stops promptly, in a gap too, and callers grant nothing but files for that.

## Other rules
- The stems are summed exactly and rounded once, with a half going up. There's no dither. Only that sum can clip, so loud stems that cancel out don't.
- A sample that lands exactly on full scale isn't counted as clipped. The peak is of the saved mix, so it's never above full scale.
- Partway along a ramp, the gain is rounded toward the level that it left. Of two jumps at the same sample, the later line wins.
- A stem is silent after its end, and may have no samples. One at gain 0 still counts toward the mix's length. A ramp that runs past the end doesn't, and nor does a stem that's in the folder but not on the sheet.
- A sheet that has no stems, or gives the same name twice, is refused. One file under two names is mixed twice, as with a hard link or a linked subfolder.
- A play from a stem's very end, as in `play 6..end` of six samples, is refused as one that doesn't end after it starts. So is `play 0..end` of an empty stem. `play 7..end` goes past the end.
- A play that ends beyond what any file can hold, which is 2^56 bytes, is refused as a bad position.
- A sheet with no times or plays is refused at its first mistake, before any stem is opened. Times, plays and the overlaps of a stem's ramps from its first time on are only checked once every stem has been opened and their rates agree. So a mistake in one may be reported after a mistake that's further down the sheet.
- A mix that's both too long for a WAV and over its cap is refused as too long, since a higher cap wouldn't help. A rate that's too high for a WAV is reported before either.
- A sheet is UTF-8, and may have a byte order mark.
- Only ASCII white space parts a line's words. But any Unicode space, such as a no-break one, may come between a commented-out stem's `#` and its first word.
- The sheet, the stems and the output have to be regular files, and not symbolic links or pipes. A symbolic link that's put at the output's name during a render is refused too.
- If the output's folder is moved during a render, the mix is saved in the moved folder.

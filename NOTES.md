# Notes

## Open questions
- May an output be refused just for its name? A grant doesn't show every subfolder, so a render can't always tell whether an input with the output's file name has come to be in the output's folder. For now rule 7 wins, and such a render is refused as `:output_may_be_input`, even if nothing moves. README.md says when.
- Is one more gap in rule 7 acceptable? A grant doesn't say which folder a save has opened, so the render looks just before. If the output's folder is swapped in the instant between the two, and is moved again later, an input that's in it under the output's name can be replaced.
- Is a vertical tab at the end of a line "ASCII white space"? For now it isn't, as it has never parted a line's words or been trimmed from a line. So a line that begins or ends with one is refused for its line break, even if it's a comment.

## Rules that must always hold
1. The block size never changes the mix. It's the one that I'd get a sample at a time, on any machine, even where a ramp crosses a block boundary.
2. A mix that's too loud stops at full scale. It never wraps around.
3. A ramp leaves the old level at its start, is at its target at its end, and never goes outside the two.
4. The mix is as long as my longest stem. A stem with plays ends where its last play does.
5. A mix that's too large for the cap is refused before anything is written, even if it's the plays that make it so, or a WAV's header and padding.
6. The report gives the mix's real peak, and counts every clipped sample.
7. A render changes nothing but the output file. It never leaves half a mix, and never replaces my sheet or a stem that's on it, however files and folders are moved or linked before the final sync.
8. Stems at different sample rates are never mixed, and nor is a stem or a sheet that's seen to change during the render.
9. A mix is refused only for a reason that's true. One that fits its cap is never refused as over it.
10. Commenting out one stem's line never changes the gain or the plays of another stem. Either the others play as they did, or the sheet is refused.
11. A render that's refused, or canceled midway, leaves the old mix as it was.
12. Plays give the same bytes and report as if I'd cut and padded each stem by hand, at any block size.
13. A time gives the same mix as its sample number.
14. Memory doesn't grow with the length of a stem or a gap.
15. A player gets from my WAV the same rate and samples that the raw mix has, and the report is the raw mix's.
16. Only a name that ends in `.wav`, in capitals or small letters, gives a WAV. Under any other name the mix is raw, and none of a WAV's limits applies.
17. No line break lets a comment hide the line after it.
18. A canceled render stops promptly, in a gap too, and callers grant nothing but files for that.

## Other rules
- The owner has accepted these limits, and README.md gives each: a mix that no WAV can describe, a note or an invisible character before a commented-out stem, commenting out a play, a sheet that's cut short, names that count from the top of the stems' folder, an edit that keeps a file's size, time and identity, and the last render winning with the old mix's earlier permissions.
- The stems are summed exactly and rounded once, with a half going up. There's no dither. Only that sum can clip, so loud stems that cancel out don't.
- A sample that lands exactly on full scale isn't counted as clipped. The peak is of the saved mix, so it's never above full scale.
- Partway along a ramp, the gain is rounded toward the level that it left. Of two jumps at the same sample, the later line wins.
- A stem is silent after its end. A stem at gain 0 still counts toward the length, and a ramp that runs past the end doesn't.
- A play from a stem's very end, as in `play 6..end` of six samples, is refused as one that doesn't end after it starts. So is `play 0..end` of an empty stem. `play 7..end` goes past the end.
- A play that ends beyond what any file can hold, which is 2^56 bytes, is refused as a bad position.
- Times and plays are only checked against the stems once every stem has been opened and their rates agree. So a mistake in one may be reported after a mistake that's further down the sheet.
- A stem that's in the folder but not on the sheet is left out, and doesn't count toward the length.
- One file under two names is mixed twice, as with a hard link or a linked subfolder.
- Only `max_bytes` counts as the cap. A mix that's over a lower limit on the grant fails midway with an `io.Error`, and the old mix is kept.
- A mix that's both too long for a WAV and over its cap is refused as too long, since a higher cap wouldn't help. A rate that's too high for a WAV is reported before either.
- An output that's named just `.wav` is a WAV.
- A sheet that has no stems, or gives the same name twice, is refused. A stem with no samples is fine.
- A sheet is UTF-8, and may have a byte order mark and CR LF line ends. A stem's name may lead into a subfolder, but not out of the folder.
- Only ASCII white space parts a line's words. But any Unicode space, such as a no-break one, may come between a commented-out stem's `#` and its first word.
- The sheet, the stems and the output have to be regular files, and not symbolic links or pipes.
- The output's name is checked again once the mix is written, so a hard link to an input or a symbolic link that's put there meanwhile is refused too. If the output's folder is moved during a render, the mix is saved in the moved folder.
- Saving the sheet during a render fails that render, since the sheet may have been read half-written.
- A stem is checked before and after each read of its samples, so another file that comes and goes during that one read is missed too.
- A render that's killed may leave a hidden, unfinished file beside the output. If it ran alone, the next render to that name removes it. If another was running, the file may stay for good, since finding it would take more access than the one output file.

# Notes

## Open questions
- **Are stems mono?** SPEC.md speaks of samples and gains, and never of channels or panning, so a stem and the mix have one channel. A stereo session takes two renders.
- **Is a gain a factor, or decibels?** It's a factor here, so 0 is silence, and a ramp is a straight line in amplitude.
- **Does a stem that's in the folder but not on the sheet belong in the mix?** It's left out here, and doesn't count toward the length, so a folder can keep spare takes and earlier mixes.

## Rules that must always hold
1. The block size never changes the mix. It's the one that I'd get a sample at a time, on any machine, even where a ramp crosses a block boundary.
2. A mix that's too loud stops at full scale. It never wraps around.
3. A ramp leaves the old level at its start, is at its target at its end, and never goes outside the two.
4. The mix is as long as my longest stem.
5. A mix that's too large for the cap is refused before anything is written.
6. The report gives the mix's real peak, and counts every clipped sample.
7. A render changes nothing but the output file. It never replaces my stems or my sheet, and never leaves half a mix.

# Reviews

## 2027-01-07, at 035e5a2
One small bug was found, which wastes disk space. No wrong mix or lost input was found, apart from the gaps that are listed for the owner.

Below, voice.stem is 10, 20, 30, 40, 50, 60, and music.stem is six samples of 1000, both at 48 kHz.

### What was tried
Each was run on a real disk, through a built caller that isn't committed.
- 6,000 random sheets with plays, ramps, times, odd names and clipping, raw and WAV, in blocks of 1 to 2^56, against a separate model in exact fractions. About half rendered, with the model's bytes and report, at a cap that they filled exactly. The rest were refused at a line that has a mistake, and kept the old mix. Python's `wave` read every WAV.
- Odd gains, positions, comments, encodings and output names, stems that are cut short, links, a session inside another, and an output that's one of the inputs.
- A stem that's edited, cut, replaced, moved or removed during a render, a sheet that's saved during one, renders at the same time, and renders that are killed.
- The longest WAV and one sample more, 1,023 and 1,024 stems, eight one-hour stems, and a million ramps or plays. None took over 5 seconds.
- README.md's example, in a new project.

### Bugs
**1. A render that's killed while another is running leaves a file that the next render doesn't remove.**
- Input: this sheet, saved as episode.wav in an empty folder, with a cap of 10,000,000,000 bytes.

      stem voice.stem gain 1
        play 0..end at 2:00:00

  Start a render. While it's writing, start a second one in another process. Kill the second with SIGKILL once it has written 100 MB, and let the first finish. Then render again.
- Right answer: the folder has just episode.wav. NOTES.md says of a killed render's hidden file, "The next render to that name removes it."
- What it did: the mix was right, but `.episode.wav.0766940bc7b708fa-2.saving~`, of about 100 MB, was still there after three more renders, in each of three tries. It only went when two renders next overlapped. Killing three renders at once left two such files after the next render. A render that's killed while it runs alone is cleared up as promised.

### For the owner to decide
These aren't counted as bugs, but each gives a mix that a user may not want, with no warning.
1. **Should a stem that's muted with a note in front still part its ramps and plays from the stem above?** README.md says that it doesn't count as commented out. So this sheet gives six zeros, since the music's ramp silences the voice. With `play 0..2` as its last line, it cuts the voice to 10, 20.

       stem voice.stem gain 1
       # muted: stem music.stem gain 1
         ramp 0..0 to 0

2. **Is it acceptable to miss an edit that keeps a stem's size, time and identity?** NOTES.md names this gap. A half-hour stem was overwritten in place during a render, and its time was put back. The render succeeded, and the mix began with the old take and ended with the new. An edit through a memory mapping that was already in use was missed too, with nobody setting the time.
3. **Should commenting out a stem's only play bring back all of the stem?** README.md says that it does. With `play 2..4` the voice gives 30, 40, and with `# play 2..4` it gives all six samples. So what was cut can end up in the episode.
4. **Should a comment that has a lone CR or a Unicode line separator (U+2028) in it be refused?** Neither ends a line, though an editor may show it as a line break. `stem voice.stem gain 1`, LF, `# music`, CR, `stem music.stem gain 1` renders without the music.
5. **Should a sheet in a subfolder take its stems from beside it?** Its names count from the top of the stems' folder. So `sub/mix.sheet`, with `stem voice.stem gain 1`, mixes the top voice.stem even if there's a sub/voice.stem.

Two gaps that the owner has already accepted, in b99b054, still lose a take as README.md says. An output that's named music.stem replaces that stem if it's commented out, and a stem that's moved to the output's name during the sync is replaced.

# Reviews

## 2027-01-07, at 035e5a2
One small bug was found, which wastes disk space. No wrong mix or lost input was found, apart from the gaps that are listed for the owner.

Below, voice.stem is 10, 20, 30, 40, 50, 60, and music.stem is six samples of 1000, both at 48 kHz.

### What was tried
Each was run on a real disk, through a built caller that isn't committed.
- 6,000 random sheets with plays, ramps, times, odd names and clipping, raw and WAV, in blocks of 1 to 2^56, against a separate model in exact fractions. About half rendered, with the model's bytes and report, at a cap that they filled exactly. The rest were refused at a line that has a mistake, and kept the old mix. Python's `wave` read every WAV.
- Odd gains, positions, comments, encodings and output names, stems that are cut short, links, a session inside another, and an output that's one of the inputs.
- A stem that's edited, cut, replaced, moved or removed during a render, a sheet that's saved during one, renders at the same time, and renders that are killed.
- The longest WAV and one sample more, 1,023 and 1,024 stems, eight one-hour stems, and a million ramps or plays. None took over 5 seconds.
- README.md's example, in a new project.

### Bugs
**1. A render that's killed while another is running leaves a file that the next render doesn't remove.**
- Input: this sheet, saved as episode.wav in an empty folder, with a cap of 10,000,000,000 bytes.

      stem voice.stem gain 1
        play 0..end at 2:00:00

  Start a render. While it's writing, start a second one in another process. Kill the second with SIGKILL once it has written 100 MB, and let the first finish. Then render again.
- Right answer: the folder has just episode.wav. NOTES.md says of a killed render's hidden file, "The next render to that name removes it."
- What it did: the mix was right, but `.episode.wav.0766940bc7b708fa-2.saving~`, of about 100 MB, was still there after three more renders, in each of three tries. It only went when two renders next overlapped. Killing three renders at once left two such files after the next render. A render that's killed while it runs alone is cleared up as promised.

### For the owner to decide
These aren't counted as bugs, but each gives a mix that a user may not want, with no warning.
1. **Should a stem that's muted with a note in front still part its ramps and plays from the stem above?** README.md says that it doesn't count as commented out. So this sheet gives six zeros, since the music's ramp silences the voice. With `play 0..2` as its last line, it cuts the voice to 10, 20.

       stem voice.stem gain 1
       # muted: stem music.stem gain 1
         ramp 0..0 to 0

2. **Is it acceptable to miss an edit that keeps a stem's size, time and identity?** NOTES.md names this gap. A half-hour stem was overwritten in place during a render, and its time was put back. The render succeeded, and the mix began with the old take and ended with the new. An edit through a memory mapping that was already in use was missed too, with nobody setting the time.
3. **Should commenting out a stem's only play bring back all of the stem?** README.md says that it does. With `play 2..4` the voice gives 30, 40, and with `# play 2..4` it gives all six samples. So what was cut can end up in the episode.
4. **Should a comment that has a lone CR or a Unicode line separator (U+2028) in it be refused?** Neither ends a line, though an editor may show it as a line break. `stem voice.stem gain 1`, LF, `# music`, CR, `stem music.stem gain 1` renders without the music.
5. **Should a sheet in a subfolder take its stems from beside it?** Its names count from the top of the stems' folder. So `sub/mix.sheet`, with `stem voice.stem gain 1`, mixes the top voice.stem even if there's a sub/voice.stem.

Two gaps that the owner has already accepted, in b99b054, still lose a take as README.md says. An output that's named music.stem replaces that stem if it's commented out, and a stem that's moved to the output's name during the sync is replaced.

## 2027-01-07, at b9a9446
This one looked where the review above didn't: the caller's grants, tasks and builds, and changes to the folders themselves. One bug was found. It loses a stem, but takes an unusual move during a render. No wrong sample was found. The code hasn't changed since the review above, so its bug and its questions still stand.

voice.stem and music.stem are as above.

### What was tried
Each was run on a real disk, through a caller that isn't committed.
- 300 random sessions with full-scale noise, ramps of up to 2^55 samples and up to 1,023 stems, in a plain build, a development build, a release and one without AVX-512, and 30 of them as JavaScript. All gave the samples and the report of a separate model in whole numbers. Other processors and systems couldn't be tried.
- Grants that are narrowed to names or sizes, an output named `.` or with 255 bytes, an old mix's permissions and hard links, file times far from now, a limit on file size that's met at a WAV's last byte, and only eight file descriptors.
- During a render: the folders are moved, linked or removed, a link or a folder appears at the output's name, a stem becomes a pipe, and the render is canceled or interrupted.
- 200 renders as tasks of one program, to one name and to many, and a mix as a stem of the next.
- A 4.3 GB stem, in the default blocks and in blocks of 2.25 GB, and an hour through `Stem.decode` and `encode`.
- Each ASCII control character and 14 odd Unicode characters around a stem's line, commented out and not, a sheet that's cut at every byte, and the demo.
- Two million ramps at one sample took a second. The slowest sheet was 1,023 stems with 1,000 tiny plays and ramps each, at 35 seconds.

### Bugs
**1. A stem that's moved to the output's name early in a render is replaced, if its old folder becomes a link to the new one.**
- Input: `stems` has both stems and this sheet, and `bounces` is empty. The output is voice.stem in `bounces`, with a cap of 10,000,000,000 bytes.

      stem voice.stem gain 0.5
      stem music.stem gain 1
        play 0..end at 2:00:00

  When about 100 MB of the mix's 1,037 MB is written, move the session and leave a link to it:

      mv stems/* bounces/ && rmdir stems && ln -s bounces stems

- Right answer: the render is refused, and voice.stem is kept. Rule 7 in NOTES.md says that a render never replaces a stem on the sheet, unless it's moved "after the last check, while the mix is being synced". This move is long before that, so it isn't the gap that the owner accepted. The same move is refused if it's made before the render, or without the link.
- What it did: it reported success, in each of six tries. The only copy of voice.stem was then the 1,036,800,034 bytes of the mix, which begins 5, 10, 15, and the take was gone.

### For the owner to decide
These aren't counted as bugs. They're numbered on from those above.

6. **Should a sheet that's cut short be noticed?** One that's cut before the render, as by a failed copy, is often still a sheet. `stem music.stem gain 0.8` without its last byte is `gain 0.`, which silences the music with no warning. Of 88 cuts of a four-line sheet, 21 rendered.
7. **Should commenting out a play move the ones that follow on from it?** Under the voice, `play 0..2`, `play 2..4 at 8` and `play 4..6` put 50, 60 at sample 10. With `#` before the second, they're at sample 2, out of step with any other stem. That's as README.md says, but there's no warning.
8. **Should an invisible character after the `#` hide a commented-out stem?** A zero-width space (U+200B), which pasted text can have, isn't white space. So `stem voice.stem gain 1`, then `#`, U+200B and `stem music.stem gain 1`, then `ramp 0..0 to 0` gives six zeros. It looks just like the sheet that's refused. This is question 1, with a note that can't be seen.
9. **Should a render keep what's done to its output while it runs?** An old mix that was changed from mode 644 to 600 during a render was 644 again afterward, so others could read it. And of two renders to one name, the one that ends last wins: a long one replaced the mix of a short one that began after it, and both reported success.
10. **Should a canceled render stop while it's writing a gap?** With `play 0..end at 8:00:00` under `tasks.within(10ms, …)`, it ran for 4.8 seconds, as long as the whole render takes, and then failed and left no file. With an eight-hour stem and no gap, it stopped at once.

## What became of these
Both bugs and all ten questions are closed. The moved stem is kept, a line with an odd break is refused (4), and a render stops in a gap (10). The hidden file can still stay, as README.md now says. The owner accepted the other eight as limits, which README.md gives.

# Reviews

## 2027-01-09, at 96d6fb1
I ran the built program in a terminal, and found one bug. Nothing panicked or lost data.

### What I tried
- The ticket's cases, and the demo ending with r and s.
- 300 drawn fleets that arrived in pieces, with keys pressed meanwhile. What r and s saved matched a
  model of my own, also after hosts finished, started again, went or appeared. The transcript with
  `--done` and `--ignore` was the same as that of files without the ignored lines.
- Rules that begin with a dash or have brackets, tabs or backslashes. Lines with CRLF, control
  characters or bytes that aren't UTF-8, through i, w and `--rules`.
- The watched folder and the one for saving moved, removed, made again or reached through a link.
  Links, a pipe and odd names among the hosts' files, and windows from 1 by 1 to 300 by 100.
- Up to a million lines that were shuffled, repeated, dropped or unique, on 2 to 5,000 hosts. Each
  run started in under 2 s and took at most about 350 MB.

### Bugs
1. **The color reset that tmux, screen and the Linux console use isn't masked, so hosts that finished
   well are saved for a second attempt.** With those terminals `tput sgr0` writes `ESC [ m` and then
   the byte 0x0f. `ssh -t` passes the administrator's terminal type on, so this can hit every host.

       mkdir logs
       printf '\033[32mDone\n\033(B\033[m' > logs/web1.log   # tput sgr0 with TERM=xterm-256color
       printf '\033[32mDone\n\033[m\017' > logs/web2.log     # and with tmux-256color, screen or linux
       tmp/main logs --done Done

   - Right answer: "2 done", and r says that every host is done. NOTES.md says that a host that "has
     only reset its color after a good last line is done", and README.md that colors are masked.
   - What it did: "1 done". web2 has an unfinished line "?", b chooses it, and r and s save it.
   - With the reset before the line break, web2's line reads "Done?". It isn't done, and it branches
     off from web1 into a group of its own.
   - Saving and restoring the cursor, `ESC 7` and `ESC 8`, which a progress bar at the foot of the
     screen uses, do the same. `\0337\033[0;24r\0338\033[1A\033[JDone\n` reads "?7?8Done", and
     isn't done.

### For the owner to decide
I saw each of these. They follow README.md or NOTES.md, or those are silent, but they could hurt.
The first six can leave a failed host out of the second attempt.

1. **An ignored error makes a host done.** web2 wrote "Done", "E: hook failed". With `--done Done
   --ignore 'E: *'` it's done, and r passes over it. The ticket goes by the last line, which here
   doesn't match. This is the first open question in NOTES.md.
2. **A host that fails after r isn't saved.** Press r while web1 is done, and let it add "E: hook
   failed". s saves the list without it. The title has "1 of 2 not done", but the message after s
   doesn't say that a host was left out. This is the second open question.
3. **Earlier marks win over r.** Mark one group, and press r and s. The panel lists two hosts that
   aren't done, and the file has just the marked one.
4. **`‹host›` in a done rule is any watched host.** If web2 hangs after printing "db1 finished in 3s",
   and db1 is watched, `--done '‹host› finished in *'` takes web2 for done.
5. **r knows only what has been read.** A chosen host whose file is removed is left out of the list,
   with no warning. A host that was done stays done if its file can no longer be read, and of
   web1.log and web1.out only the first counts. Those two do give a warning.
6. **A number after a time and a comma is masked with it.** "06:45:01,200,/health" and
   "06:45:02,503,/health" both read "‹time›,/health", so their hosts are one group.
7. **Once the second attempt starts, a move chooses the good hosts.** After r, if every chosen host
   starts again, the choice ends. Up and then s saved the two hosts that were done.
8. **A second `--rules` replaces the first without a word,** though `--ignore` and `--done` add up.

# Reviews

## 2027-01-09, at 96d6fb1
I ran the built program in a terminal, and found one bug. Nothing panicked or lost data.

### What I tried
- The ticket's cases, and the demo ending with r and s.
- 300 drawn fleets that arrived in pieces, with keys pressed meanwhile. What r and s saved matched a
  model of my own, also after hosts finished, started again, went or appeared. The transcript with
  `--done` and `--ignore` was the same as that of files without the ignored lines.
- Rules that begin with a dash or have brackets, tabs or backslashes. Lines with CRLF, control
  characters or bytes that aren't UTF-8, through i, w and `--rules`.
- The watched folder and the one for saving moved, removed, made again or reached through a link.
  Links, a pipe and odd names among the hosts' files, and windows from 1 by 1 to 300 by 100.
- Up to a million lines that were shuffled, repeated, dropped or unique, on 2 to 5,000 hosts. Each
  run started in under 2 s and took at most about 350 MB.

### Bugs
1. **The color reset that tmux, screen and the Linux console use isn't masked, so hosts that finished
   well are saved for a second attempt.** With those terminals `tput sgr0` writes `ESC [ m` and then
   the byte 0x0f. `ssh -t` passes the administrator's terminal type on, so this can hit every host.

       mkdir logs
       printf '\033[32mDone\n\033(B\033[m' > logs/web1.log   # tput sgr0 with TERM=xterm-256color
       printf '\033[32mDone\n\033[m\017' > logs/web2.log     # and with tmux-256color, screen or linux
       tmp/main logs --done Done

   - Right answer: "2 done", and r says that every host is done. NOTES.md says that a host that "has
     only reset its color after a good last line is done", and README.md that colors are masked.
   - What it did: "1 done". web2 has an unfinished line "?", b chooses it, and r and s save it.
   - With the reset before the line break, web2's line reads "Done?". It isn't done, and it branches
     off from web1 into a group of its own.
   - Saving and restoring the cursor, `ESC 7` and `ESC 8`, which a progress bar at the foot of the
     screen uses, do the same. `\0337\033[0;24r\0338\033[1A\033[JDone\n` reads "?7?8Done", and
     isn't done.

### For the owner to decide
I saw each of these. They follow README.md or NOTES.md, or those are silent, but they could hurt.
The first six can leave a failed host out of the second attempt.

1. **An ignored error makes a host done.** web2 wrote "Done", "E: hook failed". With `--done Done
   --ignore 'E: *'` it's done, and r passes over it. The ticket goes by the last line, which here
   doesn't match. This is the first open question in NOTES.md.
2. **A host that fails after r isn't saved.** Press r while web1 is done, and let it add "E: hook
   failed". s saves the list without it. The title has "1 of 2 not done", but the message after s
   doesn't say that a host was left out. This is the second open question.
3. **Earlier marks win over r.** Mark one group, and press r and s. The panel lists two hosts that
   aren't done, and the file has just the marked one.
4. **`‹host›` in a done rule is any watched host.** If web2 hangs after printing "db1 finished in 3s",
   and db1 is watched, `--done '‹host› finished in *'` takes web2 for done.
5. **r knows only what has been read.** A chosen host whose file is removed is left out of the list,
   with no warning. A host that was done stays done if its file can no longer be read, and of
   web1.log and web1.out only the first counts. Those two do give a warning.
6. **A number after a time and a comma is masked with it.** "06:45:01,200,/health" and
   "06:45:02,503,/health" both read "‹time›,/health", so their hosts are one group.
7. **Once the second attempt starts, a move chooses the good hosts.** After r, if every chosen host
   starts again, the choice ends. Up and then s saved the two hosts that were done.
8. **A second `--rules` replaces the first without a word,** though `--ignore` and `--done` add up.

## 2027-01-09, a second look, at b4f1e00
I looked where the review above didn't, and found one more bug. Nothing panicked or lost data. The
code hasn't changed since that review, so its bug is still open too.

### What I tried
- The real output of npm, curl, wget, git, dd, apt, date and mke2fs, each run in a terminal.
- 2,100 drawn fleets of up to 27 hosts, read back from the screen. Every host could be followed down
  the lanes, the counts added up, and no drawn line was left hanging.
- 400 runs of drawn keys in m, i, I and a host's original lines, while files grew, restarted and
  went. Each ended on the same screen as a fresh start with the rules that w had saved.
- Keys typed ahead or pasted, Ctrl-Z and `fg`, two viewers saving at once, odd folders for `--out`,
  and rules files with CRLF or a byte order mark, or from a pipe.
- 10,000 groups, 2,000 hosts that differ only in their last line, binary files, and lines of
  megabytes. Each started in under 3 s. Keys lag only while such lines are on the screen, by up to
  about 3 s each with a line of 20 MB on five hosts.

### Bugs
1. **Progress that's redrawn without a carriage return isn't masked, so hosts that ran alike are set
   apart, and those that finished well are saved for a second attempt.** In a terminal, as under
   `ssh -t`, npm 10 redraws its spinner with `ESC [ 1 G` and `ESC [ 0 K`. The frames depend on how long
   it took. It also draws and erases one as it exits, so the next line is spoiled too.

       mkdir logs
       printf '\033[1G\033[0K⠙\033[1G\033[0KDone\n' > logs/web1.log
       printf '\033[1G\033[0K⠙\033[1G\033[0K⠹\033[1G\033[0KDone\n' > logs/web2.log
       tmp/main logs --done Done

   - Right answer: "2 hosts in 1 group, 2 done". A terminal shows just "Done" for each, and README.md
     says that redrawn progress bars are masked, with no limit on how they're redrawn. With `\r` in
     place of `\033[1G`, that's what the program says.
   - What it did: "2 hosts in 2 groups, 0 done". The lines read "⠙Done" and "⠙⠹Done", and r and s
     save both hosts. Three real runs of `npm pack --dry-run; echo Done` made 3 groups, with 0 done.
   - If npm is the last command, its good last line is followed by an unfinished "⠙", so
     `--done 'up to date in *'` gives "0 done".
   - Backspaces, which mke2fs uses, aren't masked either. `Waiting |\b/\b-\bok\n` and
     `Waiting |\bok\n` both show "Waiting ok" in a terminal. Here they make 2 groups, and the first
     reads "Waiting |?/?-?ok". Moving up a line to redraw it, with `ESC [ 1 A`, sets hosts apart too.

### For the owner to decide
I saw each of these. They follow README.md or NOTES.md, or those are silent, but they could hurt.

1. **A progress bar can hide an error.** `get 10%\rE: checksum mismatch\rget 100%\n` reads "get 100%",
   so that host is in the main group, and nothing points to it. A terminal would have left the tail
   of the error in sight.
2. **Any other file in the folder is saved as a host.** With web1.err beside web1.log, a rotated
   web4.log.1 and nohup.out, r and s saved "web1.err", "web4.log.1" and "nohup", with no warning.
   An error in web1.err leaves web1 itself done.
3. **Copying a log again can drop its host from the choice.** After r, web2.log was emptied and then
   refilled with the same bytes, as a slow `scp` would do. That's taken for a new attempt, so s saved
   the list without web2, which had failed. Only the panel's title, "1 of 2 not done", shows it.
4. **Failures can be "the main group".** If three hosts refuse the connection and six good ones each
   differ by a pid, the list calls the three "● the main group", without their error, and n visits
   them last.
5. **Some things that a terminal doesn't show keep a host from being done.** After a good last line,
   that goes for a bell, a window title (`ESC ] 0 ; … BEL`) and erased progress (`45%\r ESC [ K`).
6. **Long names leave no room for the last line after r.** On 80 columns, a name such as
   ec2-203-0-113-1.eu-west-1.compute.amazonaws.com fills the panel, and Right doesn't scroll it.
7. **A file named root@web1 or web3:2222 doesn't mask "web1" or "web3",** so each such host that says
   its own name is a group of its own.
8. **An exact copy of a private log can be read by everyone.** The log had mode 600, and its copy 644.

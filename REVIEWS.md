# Reviews

## 2027-01-07, at 7404af6
No bug found.

### What was tried
All on the built program, on a terminal, except for the last item.
- About 8,500 random actions across the eight towns, checked against a separate model of the traffic: Space, `m`, waiting, restarting, traveling, going back, and quitting and resuming. The totals, stars, Settled, cars turned back, refusals, verdicts, trials and which cone `m` took all agreed.
- 30 sittings of random keys on one save, and then 40 more that were killed at random moments. Nothing panicked, and the save always resumed.
- Ending by `q`, Ctrl-C, SIGINT, SIGQUIT, SIGTERM, SIGHUP and closing the terminal, and by a signal or a closed terminal after Ctrl-Z. Each saved.
- Saves that were empty, cut short, doubled, plain text or a folder were refused and left alone. Links, dangling links, odd names and a folder that appears during play worked. A second game was kept out, even through a symbolic link.
- The save from before `m` resumes, and is written back byte for byte. A save with 794 trials in town 8 resumes in 0.8 s. Windows from 1 by 1 to 500 by 200, bad arguments, no HOME and no terminal caused no trouble.
- Searches in the model. Settling took at most 74 steps. Towns 5 and 8 can be won with two and three cones, as README.md says. The "On target!" verdict would overflow its line at 100 hours better, but the largest gain found was 81. No settled traffic turned up that misses the target while showing the same minutes.

Not tried: the colors, and folders or files that belong to another user or can't be written.

### For the owner to decide
Neither breaks a written rule, but both lose progress without a word.
1. **A save that's replaced during play is overwritten.** Start a new game, copy a backup with three stars over its save, and press `q`. It exits with 0, and the next run has no stars. Should the game refuse to save over a file that has changed under it?
2. **Deleting the `.lock` file during play lets a second game in.** Start a game, delete its lock, win three stars in a second game on the same save and quit that, and then quit the first. Both exit with 0, and the stars are gone. Deleting the save's folder and making it again does the same. The same check would cover this.

## 2027-01-07, at a3e0bb2
One bug found.

### Bug: SIGTERM or SIGHUP doesn't save if the terminal has stopped taking output
**Input.** Play, have the terminal stay open but stop reading, as a frozen window or a stalled remote session does, and then `kill` the game. The moving arrows fill the terminal's buffer in about a second. This goes to town 8, takes two tips, cones Goose Lane and then does that:

```python
import os, pty, select, signal, tempfile, time
save = tempfile.mkdtemp() + "/save"
pid, terminal = pty.fork()
if pid == 0: os.execvp("sh", ["sh", "-c", f"stty rows 24 cols 80; exec tmp/main --save {save} 2>{save}.err"])
def read_for(seconds):
    end = time.time() + seconds
    while time.time() < end:
        if select.select([terminal], [], [], 0.1)[0]: os.read(terminal, 65536)
read_for(1); os.write(terminal, b"\rpttl "); read_for(1)
time.sleep(5)  # With read_for(5) here, it saves.
os.kill(pid, signal.SIGTERM); os.waitpid(pid, 0)
print("saved:", os.path.exists(save)); print(open(save + ".err").read())
```

**The right answer.** The next run is in town 8, with her tips and her cone. README.md says that the game saves "when it's ended by `q`, Ctrl-C, SIGTERM or SIGHUP", and that it says so if the last save fails. Nothing was wrong with the disk.

**What it did.** It ended by the signal 10 to 12 seconds later without saving, on every try, and the next run was in town 1. Standard error had "stopped: the grace period after a signal ran out" and a stack trace, but nothing about the save. SIGHUP does the same, and so does a terminal stopped by `tcflow(TCOOFF)`. She loses her town, place, cones, counts and tips since the last save. Stars and trials from before the stall are kept, and the old save stays whole. It does save if the terminal starts reading again 3 seconds after the signal, or is closed in place of the signal.

### What else was tried
All on the built program, on a terminal, except for the last item. None showed a bug.
- About 5,900 screens of random play across the eight towns, checked against a separate model: where she walks, each count and its `?`, the arrows' directions, the tips' marks, the commutes' times, the progress bar, and the colors of the roads, routes and times. They include 843 askings, in which every route in sight came up in turn, and 449 pages of the logbook.
- Saves that were read-only or unreadable, folders that couldn't be written, listed or entered, a folder made writable during play, a read-only lock, a limit on file size, and names too long for their lock. Each saved, or said that it couldn't save or read. A private save stays private.
- Four games started at once on one save, ten times, and just one got in each time. Chains of links, a linked folder, and a HOME that's empty, missing, relative or not UTF-8. Two hard links to a save become separate saves.
- 2,206 keys sent at once gave the same save as one at a time. Pastes, function keys, mouse reports and bad UTF-8 changed nothing. Both encodings of the arrows work, and the game runs with NO_COLOR, LANG=C and several TERMs. `kill` after Ctrl-Z and `bg` saves. Left for a minute, it used under 3% of a core and a steady 5.5 MB.
- In the model, the surveyor's cones reach the target in every order in every town, whether she waits after each or walks straight to the next.

Not tried: folders or files that belong to another user.

### For the owner to decide
The two questions from the last review are still open. There are no new ones.

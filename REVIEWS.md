# Reviews

## 2027-01-07, at 7404af6
No bug found.

### What was tried
All on the built program, on a terminal, except for the last item.
- About 8,500 random actions across the eight towns, checked against a separate model of the traffic: Space, `m`, waiting, restarting, traveling, going back, and quitting and resuming. The totals, stars, Settled, cars turned back, refusals, verdicts, trials and which cone `m` took all agreed.
- 30 sittings of random keys on one save, and then 40 more that were killed at random moments. Nothing panicked, and the save always resumed.
- Ending by `q`, Ctrl-C, SIGINT, SIGQUIT, SIGTERM, SIGHUP and closing the terminal, and by a signal or a closed terminal after Ctrl-Z. Each saved.
- Saves that were empty, cut short, doubled, plain text or a folder were refused and left alone. Links, dangling links, odd names and a folder that appears during play worked. A second game was kept out, even through a symbolic link.
- The save from before `m` resumes, and is written back byte for byte. A save with 794 trials in town 8 resumes in 0.8 s. Windows from 1 by 1 to 500 by 200, bad arguments, no HOME and no terminal caused no trouble.
- Searches in the model. Settling took at most 74 steps. Towns 5 and 8 can be won with two and three cones, as README.md says. The "On target!" verdict would overflow its line at 100 hours better, but the largest gain found was 81. No settled traffic turned up that misses the target while showing the same minutes.

Not tried: the colors, and folders or files that belong to another user or can't be written.

### For the owner to decide
Neither breaks a written rule, but both lose progress without a word.
1. **A save that's replaced during play is overwritten.** Start a new game, copy a backup with three stars over its save, and press `q`. It exits with 0, and the next run has no stars. Should the game refuse to save over a file that has changed under it?
2. **Deleting the `.lock` file during play lets a second game in.** Start a game, delete its lock, win three stars in a second game on the same save and quit that, and then quit the first. Both exit with 0, and the stars are gone. Deleting the save's folder and making it again does the same. The same check would cover this.

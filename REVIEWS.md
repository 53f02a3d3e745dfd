# Reviews

## 2027-01-09, of b859591
One bug, which needs a server with 10,000 sessions. None was found in pins, labels or suggestions.

Below, OLD is `soft-sip=300/30 hard-sip=900/20 soft-puff=400/30 hard-puff=1200/20`, NEW is the same with `soft-puff=200/30`, and the limit is `2000 2000`.

### Bug: a trial that fills the server may never end, and `revert` can't end it
**Input.**
1. Start sessions 1 to 10000 with OLD, and type `apply soft-puff=200/30`. He's told to forget a session, and types `forget 1`.
2. `ask 10000` gets NEW. `start 10001 10 NEW` is accepted, so the change is on trial and the server is full again.
3. The controller starts another session during the trial, as when it's switched off and on: `start 10002 10 NEW`. It plays for over five minutes (`data 10002 40000 0`), and sends `ask 10002`.
4. He types `status`, `revert` and `status`. The controller asks again.

**The right answer.** The controller gets OLD back, or at the least he's told what stands in the way. By rule 10 of NOTES.md, applied settings never outlast their trial unless he keeps them. README.md lets a trial have several sessions, the server and the link are working, and he did just what the `apply` page said.

**What it did.** The `start` got `full`, and the `data` and each `ask` got `unknown_session`, so the controller stayed on NEW. `status` said "on trial, with 0:05:00 of play left". `revert` said "Your controller is going back", and `status` "is going back", but nothing was offered. None of those pages said that the server was full. OLD was only offered after he forgot another session.

### For the owner to decide
Each of these was seen on the built server. Most are gaps that README.md or NOTES.md names.
1. **Should a server that can't save still hand out new settings?** Writes were made to fail just after an `apply`. `ask` still gave NEW, its `start` got `try_again`, and `revert` failed. So he plays on NEW, untimed, while `status` says "waiting", until saving works again. README.md says that the controller then "stays on the settings that it has".
2. **Should a session from another sender end a trial?** Running README.md's demo against the real server during a trial dropped the change. The real controller stayed on NEW, was offered nothing, and `revert` was refused. The demo's settings become his current ones. Anyone who can reach the controller's port can do the same.
3. **Should `forget` take the session that the controller is in?** After `keep` and a `forget` of that session, its samples and asks get `unknown_session`, and README.md doesn't say what a controller does then. `revert` is refused, and OLD counts as current while he plays on NEW. He's told only which session's settings now count.
4. **Should a late copy of a forgotten `start` count when no change is under way?** After a trial was reverted and its session forgotten, one made the rejected settings current. The next `apply` took them as his old ones, and the real controller was offered nothing.
5. **Should he be told when a full server refuses a session?** On a full server, the `start` that takes him back to OLD is refused. His play isn't recorded, `status` stays at "is going back", and NEW still counts as current, with no word of why. Samples past a session's 5,000,000 are lost as quietly.
6. **Should a lower limit warn of a trial that's over it?** With hard-puff=1900 on trial, `limit 1500 1500` and then `keep` gave no warning.
7. **Should the page say that a pin is why nothing is suggested?** With hard-puff pinned at 1200 and a puff limit of 1100, the sips get no advice either, and he has to work out why. This is the open question in NOTES.md.
8. **Should a soft command that he uses often keep some room?** With soft-puff pinned at 400, hard-puff at 810, and twelve steady puffs each of 400 and 1300, it suggests hard-puff=405. That leaves the pinned command a band of 5 Pa. Real, uneven breaths would leave it more.
9. **Should an undo reach back into the session before?** A misfire 0.2 s before a session ended, undone 0.3 s into the next, counted as *kept*. Trials make the controller change sessions during play.

### What was tried
- 300 drawn histories and 2,400 `suggest` pages under drawn pins and limits, against a model written apart from the project's: the replay, the labels, the counts of misreads, the three promises, pins, and that seldom-used commands stay put. All agreed.
- Odd lines and datagrams, the edges of their numbers and sizes, a line cut short, 200 idle connections, one that never reads, and pins that change during `suggest`.
- 5,000,000 samples: one to a datagram, with 2% lost, and as 960,000 noisy breaths. No page took over 4 s, memory stayed under 300 MB, and datagrams were answered within 0.1 s throughout. Forgetting 5,000,000 datagrams took 34 s. Also listing and naming 10,000 sessions.
- Kills while saving, failing writes, a second server on the same data or port, data behind a link, and each store file cut short, changed or removed. A damaged journal is refused, except that one cut short opens with what's left, and says so in the log.

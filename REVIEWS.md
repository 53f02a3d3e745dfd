# Reviews

## 2027-01-09, of b859591
One bug, which needs a server with 10,000 sessions. None was found in pins, labels or suggestions.

Below, OLD is `soft-sip=300/30 hard-sip=900/20 soft-puff=400/30 hard-puff=1200/20`, NEW is the same with `soft-puff=200/30`, and the limit is `2000 2000`.

### Bug: a trial that fills the server may never end, and `revert` can't end it
**Input.**
1. Start sessions 1 to 10000 with OLD, and type `apply soft-puff=200/30`. He's told to forget a session, and types `forget 1`.
2. `ask 10000` gets NEW. `start 10001 10 NEW` is accepted, so the change is on trial and the server is full again.
3. The controller starts another session during the trial, as when it's switched off and on: `start 10002 10 NEW`. It plays for over five minutes (`data 10002 40000 0`), and sends `ask 10002`.
4. He types `status`, `revert` and `status`. The controller asks again.

**The right answer.** The controller gets OLD back, or at the least he's told what stands in the way. By rule 10 of NOTES.md, applied settings never outlast their trial unless he keeps them. README.md lets a trial have several sessions, the server and the link are working, and he did just what the `apply` page said.

**What it did.** The `start` got `full`, and the `data` and each `ask` got `unknown_session`, so the controller stayed on NEW. `status` said "on trial, with 0:05:00 of play left". `revert` said "Your controller is going back", and `status` "is going back", but nothing was offered. None of those pages said that the server was full. OLD was only offered after he forgot another session.

### For the owner to decide
Each of these was seen on the built server. Most are gaps that README.md or NOTES.md names.
1. **Should a server that can't save still hand out new settings?** Writes were made to fail just after an `apply`. `ask` still gave NEW, its `start` got `try_again`, and `revert` failed. So he plays on NEW, untimed, while `status` says "waiting", until saving works again. README.md says that the controller then "stays on the settings that it has".
2. **Should a session from another sender end a trial?** Running README.md's demo against the real server during a trial dropped the change. The real controller stayed on NEW, was offered nothing, and `revert` was refused. The demo's settings become his current ones. Anyone who can reach the controller's port can do the same.
3. **Should `forget` take the session that the controller is in?** After `keep` and a `forget` of that session, its samples and asks get `unknown_session`, and README.md doesn't say what a controller does then. `revert` is refused, and OLD counts as current while he plays on NEW. He's told only which session's settings now count.
4. **Should a late copy of a forgotten `start` count when no change is under way?** After a trial was reverted and its session forgotten, one made the rejected settings current. The next `apply` took them as his old ones, and the real controller was offered nothing.
5. **Should he be told when a full server refuses a session?** On a full server, the `start` that takes him back to OLD is refused. His play isn't recorded, `status` stays at "is going back", and NEW still counts as current, with no word of why. Samples past a session's 5,000,000 are lost as quietly.
6. **Should a lower limit warn of a trial that's over it?** With hard-puff=1900 on trial, `limit 1500 1500` and then `keep` gave no warning.
7. **Should the page say that a pin is why nothing is suggested?** With hard-puff pinned at 1200 and a puff limit of 1100, the sips get no advice either, and he has to work out why. This is the open question in NOTES.md.
8. **Should a soft command that he uses often keep some room?** With soft-puff pinned at 400, hard-puff at 810, and twelve steady puffs each of 400 and 1300, it suggests hard-puff=405. That leaves the pinned command a band of 5 Pa. Real, uneven breaths would leave it more.
9. **Should an undo reach back into the session before?** A misfire 0.2 s before a session ended, undone 0.3 s into the next, counted as *kept*. Trials make the controller change sessions during play.

### What was tried
- 300 drawn histories and 2,400 `suggest` pages under drawn pins and limits, against a model written apart from the project's: the replay, the labels, the counts of misreads, the three promises, pins, and that seldom-used commands stay put. All agreed.
- Odd lines and datagrams, the edges of their numbers and sizes, a line cut short, 200 idle connections, one that never reads, and pins that change during `suggest`.
- 5,000,000 samples: one to a datagram, with 2% lost, and as 960,000 noisy breaths. No page took over 4 s, memory stayed under 300 MB, and datagrams were answered within 0.1 s throughout. Forgetting 5,000,000 datagrams took 34 s. Also listing and naming 10,000 sessions.
- Kills while saving, failing writes, a second server on the same data or port, data behind a link, and each store file cut short, changed or removed. A damaged journal is refused, except that one cut short opens with what's left, and says so in the log.

## 2027-01-09, of d5d4528
A second look at the same code, where the review above didn't look. One new bug, which also needs 10,000 sessions. The bug above is still open. OLD, NEW and the limit are as above.

### Bug: a full server can lock up for good, since every `forget` is refused
**Input.**
1. Start session 1 with OLD, and type `apply soft-puff=200/30`. Start session 2 with NEW, and type `keep`.
2. Start sessions 3 to 10000 with NEW, which fills the server.
3. Type `revert`. `ask 10000` gets OLD, and the controller sends `start 10001 10 OLD`, which gets `full`.
4. Type `forget` for any session, to make room.

**The right answer.** He has some way to make room, so that the change ends as reverted and his play is recorded again. README.md gives forgetting a session as the way out of a full server, and each step above is one that it allows.

**What it did.** All 10,000 `forget`s got "That session can't be forgotten while your change is under way." Every new `start` got `full`, whether with OLD, NEW or other settings, so the change stayed at "is going back". `keep` and `apply` were refused, and `revert`, `limit` and a restart changed nothing. So no new session can ever be recorded, no change can be applied, and NEW counts as current while he plays on OLD. I found no way out that keeps his data.

A waiting change locks up too, if sessions 2 to 10000 start with OLD. Then `status` says "Your controller won't get the new settings until you forget a session", and every `forget` is refused. Both ways need a server with no session from before the one that was latest at `apply`. Unlike the bug above, he can't free it by forgetting one.

### For the owner to decide
Each was seen on the built server, and none breaks a rule of README.md or NOTES.md. The first three could mislead him most.

10. **Should `strength` show the end of a session, when he's too tired to succeed?** He gave 30 hard puffs of 1300, and then 20 of 1000, each of which fired soft-puff and was undone. `report` said 20 misread (40%). `strength` stopped before those 20, with "0 of 5" misread in every row, and said "hard-puff: steady". `suggest` counted 0 of them as late in a session.
11. **Should tries that never succeed count as meaning nothing?** After 30 puffs of 500 came ten bursts of three puffs of 350, half a second apart, and none fired. `report` said "None was misread", and `strength` "steady". `suggest` stopped at soft-puff=360, just out of his reach, and `try soft-puff=300/30` showed 30 "fired by accident".
12. **Should the faintest breaths count toward "Percent misread"?** He undid 4 of 40 commands before a change, and 20 of 40 after it, while the sensor rested at 40 Pa with 8 Pa of noise. Each blip to 50 Pa counted as a labeled breath, so `status` showed 10% before and 1% after. The counts of misreads, 4 and 20, were right.
13. **Should a hard command that's pinned or seldom used be protected from its soft one?** With `soft-puff=450/120 hard-puff=1500/40`, hard-puff pinned, and only soft puffs recorded, it suggested soft-puff=225/60, with no new misreads. By the controller's rule, a puff that rises to 2000 in 100 to 180 ms then fires soft-puff, where it fired hard-puff before.
14. **Should the same breaths justify one halving after another?** From twelve puffs of 500, played at 400, three rounds of `suggest`, `apply accurate` and `keep` took soft-puff to 200, 100 and then 50, with no new samples.
15. **Should a second undo reach the command before?** Two coughs in a row each fired, and he undid twice. The first counted as *kept*, so a suggestion is marked down for silencing it.
16. **Should a trial push his last session out of Before?** After 82 minutes at 1 ms, two minutes of trial took the recent sessions past 5,000,000 samples. Before went from 980 breaths to dashes, with no word of why.
17. **Should a `forget` that's overtaken say what it deleted?** An `apply` came during the `forget` of the latest session. The answer was "That session can't be forgotten", but 88,000 of its 200,000 samples were gone.

### What was tried
- 300 drawn histories against a new model of the pages' other numbers: `report`'s counts and latest misreads, the trends of `strength`, every row of `suggest` and `try`, and Before and After. All of some 35,000 comparisons agreed.
- 600 drawn runs of a controller that follows README.md, with datagrams and replies lost, late and repeated, kills, and about 2,500 changes applied, kept or reverted at random. It always ended on the settings that he should have.
- Data saved by four earlier builds, one by one and in a chain, after a kill and after a clean stop, and with a trial running. All of it opened, in the right order. An earlier build refuses the newer data, and leaves it unharmed.
- A disk that takes 1.5 s to sync, a data folder replaced while in use, hanging up during `suggest` and `forget`, and stopping the server during each. Also a line typed over two minutes, HTTP sent to his port, his pages sent back as commands, empty and huge datagrams, and IPv6.
- The densest recording, of almost 5,000,000 one-sample breaths. `suggest` took 17 s and 1 GB, and the other pages under 2 s. Four at once took 20 s and 3.8 GB, and `revert` and `ask` were still answered at once. With memory limited to 1 GB, `suggest` lost its connection with no answer, and the server carried on.

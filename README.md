# Breath tuner

This is a server for a player who uses a sip-and-puff controller, and who makes more mistakes as he tires. It records the controller's pressure, works out what he meant by each breath, and replays his breaths under other settings to find some that take less effort. He can put those on his controller himself, and they go back unless he keeps them.

The controller has four commands: a soft and a hard sip, and a soft and a hard puff. Its *settings* give each one a *threshold* in pascals, and a *hold time* in milliseconds. So `soft-puff=450/120` means that a soft puff has to stay at 450 Pa or more for 120 ms. A *session* is one recording, with one set of settings. His *current* settings are those of the latest session.

## An example

This needs no controller. In bash, build the server and the demo, and start the server on an empty folder:

    stet build
    stet build demo/main.stet -o tmp/demo
    tmp/main --controller 127.0.0.1:7000 --port 7001 --data "$(mktemp -d)"

In a second terminal, have the demo send half an hour of a made-up player who tires:

    tmp/demo --port 7000 --session 1

Then connect as the player, with any program that sends lines, such as `nc 127.0.0.1 7001`. Type what follows each `>`. Every answer ends with a line that holds only a dot.

    > limit 1000 1400
    Your comfortable limit is 1000 Pa for sips and 1400 Pa for puffs.
    .
    > suggest
    Replayed 877 labeled breaths from session 1.
    Your comfortable limit is 1000 Pa for sips and 1400 Pa for puffs.
    Your current settings ask for more than that.

                                  Current  Accurate  Balanced  Lightest
    soft-sip (Pa/ms)              350/120   297/120   210/180    175/60
    hard-sip (Pa/ms)              1100/40    750/40    700/40    600/40
    soft-puff (Pa/ms)             450/120   225/120    225/60    225/60
    hard-puff (Pa/ms)             1500/40    980/40    770/40    770/40
    Average pressure needed (Pa)      879       580       489       457
    Added delay (ms)                    0       -24       -32       -63
    Misread                            19         0         8        17
      late in a session                16         0         1         4
      fired by accident                 0         0         1         2
    Misreads fixed                      0        19        18        18
    New misreads                        0         0         7        16

    Accurate: soft-sip=297/120 hard-sip=750/40 soft-puff=225/120 hard-puff=980/40
    Balanced: soft-sip=210/180 hard-sip=700/40 soft-puff=225/60 hard-puff=770/40
    Lightest: soft-sip=175/60 hard-sip=600/40 soft-puff=225/60 hard-puff=770/40
    .
    > apply accurate
    New: soft-sip=297/120 hard-sip=750/40 soft-puff=225/120 hard-puff=980/40
    Your controller gets them the next time that it asks, for a trial of 5 minutes.
    Your old settings come back after that. To keep the new ones, during the trial type: keep
    .

A real controller would now take those settings by itself. The demo has finished, so stand in for it from a third terminal:

    echo 'start 2 10 soft-sip=297/120 hard-sip=750/40 soft-puff=225/120 hard-puff=980/40' > /dev/udp/127.0.0.1/7000

The new settings are on trial. *After* has dashes until he plays with them.

    > status
    The last change is on trial, with 0:05:00 of play left.
    Old: soft-sip=350/120 hard-sip=1100/40 soft-puff=450/120 hard-puff=1500/40
    New: soft-sip=297/120 hard-sip=750/40 soft-puff=225/120 hard-puff=980/40

                     Before  After
    Counted breaths     771      -
    Misread              19      -
    Percent misread      2%      -
    .
    > keep
    The new settings are kept. To go back to your old ones, type: revert
    .

For real use, give `--controller` the UDP address that the controller sends to, and `--data` a folder to keep. There's one player, with one controller, and he connects to `--port` by TCP from the same machine.

## For the player

| Type | To |
|-|-|
| `limit SIP PUFF` | State the most pressure that's comfortable, in pascals. `limit` shows it |
| `sessions` | List the sessions, oldest first, and whether each is complete |
| `report [N]` | See what was misread in session N, or the latest, and whether its replay matches the controller |
| `strength [N]` | See each command's median peak pressure through that session |
| `suggest [N ...]` | Get lighter settings, from those sessions or the recent ones |
| `pin soft-sip` | Have suggestions leave that command as it is. `pin` shows what's pinned |
| `unpin soft-sip` | Let them tune it again |
| `try hard-puff=900/40 ...` | See the same tradeoffs for changes of your own |
| `apply accurate` | Put that column of this connection's last `suggest` on the controller, on trial. So do `apply balanced` and `apply lightest` |
| `apply hard-puff=900/40 ...` | Do the same with changes of your own, which needn't be lighter or as accurate |
| `keep` | Keep the settings that are on trial |
| `revert` | Go back to the settings from before the last `apply` |
| `status` | See how the last change is going, and whether it helped |
| `forget N` | Delete a session. Its number, period and settings are remembered |

A line that isn't a command gets this list, and closes the connection.

**Misreads.** A breath is *misread* unless it fires just what he meant. The server *labels* each breath with what he meant, going by practice prompts, his undos and his next tries.

**Suggestions.** Each one is within his limit, takes less pressure on average than his current settings, and misreads no more of his labeled breaths. If none is found, nothing is suggested. *Accurate* has the fewest misreads, *Lightest* takes the least pressure, and *Balanced* is between them. A suggestion leaves a pinned command alone, and changes one that he has seldom used only as far as his limit requires. `try` shows any settings, whether or not they follow those rules.

**Trials.** The controller's settings only change if he applies some. They're then on trial for five minutes of play, and his old ones come back unless he types `keep`. `revert` brings them back sooner, or after a `keep`. `status` shows the time left, and compares his real misreads before and after the change.

## What's proved, and what's only tested

No real controller or player has been tried, only made-up ones. And **it isn't proved that his controller gets its old settings back.** The server's steps are proved one by one, and the whole way back is only tested.

What's proved holds for all samples, settings and limits. The proofs about saved data assume that Stet's store does what it says, such as having a change on disk before it confirms it. Reading his commands and the controller's datagrams, and writing the pages and the settings in a reply, are only tested.

### Advice

**Proved**
- Each suggestion is within his limit, misreads no more of the labeled breaths than his current settings, and needs less pressure on average.
- It leaves every pinned command exactly as it is, and follows the three rules for a seldom-used one.
- It's given only if the limit, pins and settings that it was worked out for are still the saved ones once the work is done. It's sent before that connection's next command begins.
- Pinning or unpinning a command changes no other pin.
- The search can't crash, except by running out of memory.

**Only tested**
- The search is given the right breaths, from the right sessions.
- It finds anything at all, and still tunes the commands that aren't pinned.
- Pressure and the counts on a page are added up correctly.
- Pins last through a restart. That only `pin` and `unpin` change them isn't proved either.

### Replays and labels

**Proved**
- Replaying an unbroken run of samples gives exactly the commands of the controller's rule, at the same samples. A steady breath at just a command's threshold, for its hold time, gives that command.
- A recording with no gaps is said to match if, and only if, the controller reported exactly those commands. A session that doesn't match isn't used for advice.
- Whatever is lost, each labeled breath is a whole one that he took, at the time that's given. A session's own start and end count as the edges of a breath.
- A labeled breath is read correctly if, and only if, it fires the command that it meant, or fires nothing when it meant none.

**Only tested**
- Each breath gets the right label, which is the one that it would have had with nothing lost.
- A recording with gaps is matched correctly, and the right time is given for a difference.
- The peaks and trends of `strength` are right, and its rows add up to the `report`.

### Trials

**Proved**
- Settings are accepted if, and only if, they're within his limit, they differ from his current ones, no change is under way, and there are fewer than 10,000 sessions. They become the new settings, and his current ones the old. A refusal changes nothing.
- Only the latest session is offered settings. They're his old ones, or exactly those that he applied while they're within his limit.
- A waiting change always offers that session the new ones, and one that's going back the old ones. An `ask` changes nothing.
- A waiting change gets five minutes when a session starts with the new settings. Samples saved in the trial's sessions use that up, gaps included, and at zero it's going back.
- A change that's under way keeps its settings, and never gains time. While the new settings are current, it can only end as kept, and only during its trial.
- While a change is under way, a repeated `start` changes nothing, even if its session has been forgotten. That leaves out a session that was forgotten before the server had trials, which isn't recognized.
- `revert` starts a change going back if it's under way, or if it's kept and the new settings are current.

**Only tested**
- A column stands for the settings that are shown under it.
- A whole trial adds up to five minutes, and nothing but his `keep` keeps it.
- The rest of the table of states holds, including what's offered, and `revert` does the right thing at other times.
- `forget` refuses the right sessions, and `status` compares the right ones.

### Saved data

**Proved**
- Except for an `ask`, the reply is `ok` only once the datagram has been recorded, just as it was read, and the store has confirmed it.
- Saved samples, events, starts and ends are never altered. Only `forget` removes them, and only from the session that he named. Once he has stated a limit, he always has one.
- A session's samples never overlap or run past its end. Reading it back gives every saved sample and event at its own position, and nothing else, with consecutive datagrams joined into one run.
- Saving a new session's `start` makes its settings the current ones, whatever its number. No other datagram changes which are current, and saved sessions never change their order.
- A `start` whose number has never been used is refused if the server is full, and is otherwise accepted as the latest. While no change is under way, no session is barred from `forget`.

**Only tested**
- Other valid datagrams are accepted, and "complete" means that nothing is missing.
- The store itself takes more than 10,000 sessions.
- A `forget` leaves what it should and makes room, and he's told the right number of sessions to forget.

### Checked as it runs

Each session's replay is compared with the commands that the controller reported, since no proof can cover a real device. Two proved rules are checked again anyway. Each suggestion's limit, misreads and pressure are checked before it's shown, and the store refuses to alter a recording, or to remove one without a `forget`.

### How it's tested

- Drawn sessions and runs are compared with plain models of the labels and the pages' counts, of the store, of the order of sessions, and of a change.
- Two made-up controllers check the way back to his old settings. One has datagrams and replies that come late or twice. The other goes past 10,000 sessions, and also checks that he can always record a session or forget one.
- Drawn input checks that datagrams and lines get their answers, and that the search has settings to try.
- Simulations add crashes, power failures, disk faults and races.
- The rest is tested by examples, including the one above.

## Limits

**On getting his old settings back**
- Going back needs a server that's running and can save, and a link that works. A server that can't save still offers waiting settings, so the controller may take them. He then plays on them untimed, and can't `revert`, until saving works again.
- There's no sign-in, so only put `--controller` on a network that you trust. A session from any other sender, including the demo, becomes the latest. It can drop a change, which leaves his controller on the new settings with no way to `revert`.
- While no change is under way, a late copy of a forgotten session's `start` begins a new latest session, whose settings count as current. A `revert` then doesn't reach the controller until it next starts a session.

**On suggestions**
- A soft command that he uses often gets no room, so the hard threshold may come down to just above it.
- A hard command that's pinned or seldom used isn't protected from its soft one. With a lighter soft command, a hard breath that rises slowly may fire that instead.
- The same breaths can justify one suggestion after another. Each round of `suggest`, `apply` and `keep` may halve a threshold again, with no new play.

**On working out what he meant**
- Outside practice, a wrong command that he never undoes counts as what he meant.
- Outside practice, tries that never succeed count as meaning nothing, and so does one that he takes over 1 s to repeat. They aren't shown as misread, and settings that would fire them are marked down.
- An undo only reaches the last command, so undoing twice leaves the one before it as *kept*.
- An undo doesn't reach into the session before, and a trial changes sessions during play.

**On what he's told**
- He isn't told when play goes unrecorded because the server is full, or because a session has passed 5,000,000 samples.
- If he lowers his limit below settings that are already on trial, the trial goes on. He isn't warned, and may still keep them.
- If a pinned threshold is over his limit, or the limit leaves a pinned soft command that's seldom used less than its room, nothing is suggested for sips or for puffs. The page doesn't say that the pin is why.
- Later play, even the trial's own, can push the sessions with his old settings out of the recent ones. *Before* then has dashes, with no word of why.
- If an `apply` overtakes a `forget`, he's told that the session can't be forgotten, though its later samples may be gone already.

## The rules in full

### Sessions

Sessions are in the order that the server first saved their `start`, whatever their numbers, and the last is the *latest*. Forgetting it makes the one before it count, and if it hasn't ended, he's told that a controller that's still in it will start a new one. Sessions saved by a version that kept no such order come first, by number.

The *recent* sessions are the latest ten that have samples, or as many of those as fit in 5,000,000 samples. Sessions that he names for `suggest` have to fit in that too.

### How a breath is labeled

A breath is *deliberate* if it reaches half of the soft threshold. The first row that fits applies.

| Evidence | The breath | It meant |
|-|-|-|
| prompted | is the first deliberate one in a prompt's direction, within 3 s | the prompted command |
| kept | fired, and wasn't undone within 2 s of its end | what it fired |
| corrected | was undone, and the next try, within 2 s of that, meant the other force | what that try meant |
| undone | was undone otherwise | nothing |
| retried | was deliberate but fired nothing, and the next try, within 1 s, meant a command | what that try meant |
| stray | fired nothing otherwise | nothing |

A prompt is for the breaths that start at its sample or later, until the next prompt. An undo is about the last command that fired at an earlier sample. One that comes before that breath has ended counts as coming at its end.

An *undone* breath meant nothing, so it's only fixed by settings under which it fires nothing. "Fired by accident" counts just the *stray* ones.

A breath is *counted* if it's labeled and isn't *stray*. The percentages on `report` and `status`, and each "of N" on `strength`, are out of counted breaths, so that a noisy sensor doesn't dilute them. `suggest` and `try` replay the stray ones too.

A session's *play* runs from its first counted breath to its last. The rows and thirds of `strength` divide that, and "late in a session" is its last third. A command's peaks and trend come only from the breaths that meant it.

The next try is the next deliberate breath, if that's in the same direction and doesn't answer a prompt. A breath isn't labeled if lost samples could have changed its label. Nor is a deliberate one that fired nothing and answers no prompt, if its next try, within 1 s, is *undone* or isn't labeled.

### Suggestions

A column that repeats another is left out. Misreads are counted over the replayed sessions together, so a suggestion may misread a breath that's right now, if it fixes at least as many.

A command with fewer than ten examples in the replayed sessions is *seldom used*, and a suggestion spares it:
- It keeps its hold time. It keeps its threshold too, unless the limit forces that down. Then a hard threshold becomes the limit, and a soft one becomes the highest that has its room under the limit.
- A soft one has its *room*: the hard threshold is at least 1.5 times the soft one, or as many times as it is now, if that's less.
- No threshold goes under 50 Pa. Where only that stands in the way of the room, soft is 50 and hard is the limit.

A command that he has *pinned* has exactly its current threshold and hold time in every suggestion, and the others are tuned around it. The pin is on the command, so when his current settings change, it holds the new numbers. His limit and the rules above still apply.

`pin` and `unpin` take one command, and answer with all his pins, as in `Pinned: soft-sip, hard-puff` or `Pinned: none`. If anything is pinned, the `suggest` page has that line too. Nothing is pinned at first. Pins need no limit or session, are shared by all connections, and survive a restart. They have no effect on `try`, on an `apply` of his own changes, or on a change that's under way.

### Settings on trial

An `apply` is refused if he has no limit or no session, if any threshold would be over his limit, if nothing would change, or if a change is under way. One that passes all those is still refused if the server is full, and the answer says how many sessions he must forget. A column is also refused if his limit, his pins or his current settings differ, at that moment, from that page's. Otherwise the settings that he applied are the *new* ones, and his current ones at that moment are the *old* ones.

The change begins as *waiting*, and is *under way* in these three states. The last three columns give its state once another session starts, by that session's settings.

| State | The controller is offered | New settings | Old settings | Any others |
|-|-|-|-|-|
| waiting | the new | on trial | waiting | dropped |
| on trial | none | on trial | reverted | dropped |
| going back | the old | going back | reverted | dropped |

Once it's *kept*, *reverted* or *dropped*, nothing is offered.

- `keep` makes a change that's on trial *kept*.
- A change on trial starts going back once its sessions add up to five minutes. Each counts through its furthest saved sample, gaps included. The server's clock plays no part.
- `revert` starts it going back, if it's under way, or if it's kept and the new settings are current. On a full server, a kept one can also be reverted if the old settings are current, since the controller may be waiting to start a session with the new.
- A `limit` that a waiting change exceeds acts as a `revert`.
- Going back restores exactly the old settings, even if they're over his limit.
- While a change is under way, `forget` refuses the session that was latest at `apply`, and all later ones.
- The server is *full* if it has 10,000 sessions or more and no change is under way. So a change can always record its sessions, and may leave more than 10,000. `revert` works on a full server.

A change and its state survive a restart. His current settings are still those of the latest `start`.

`status` shows the last change's state, its old and new settings, and any trial time left. Then it compares real play. *Before* covers the recent sessions that were played with exactly the old settings, and *After* those with exactly the new. Breaths and misreads are counted as `report` counts them, and a session whose replay doesn't match is left out, and named. A column with no counted breaths has dashes.

## What the controller does

A real device needs firmware or a bridge that follows this rule and sends these datagrams.

**Its rule.** Pressure is in whole pascals, from -32768 to 32767, and a sip is negative. A *breath* is a run of samples that are all 50 or more, or all -50 or less. Each of the four commands has a threshold (50 to 30000) and a hold time (0 to 5000 ms), and a soft threshold is below its hard one. A sample is in the *hard band* if it reaches the hard threshold, and in the *soft band* if it reaches only the soft one. A command fires at the first sample at which the pressure has stayed in its band for its hold time, counting each sample as one period. A breath fires one command at most.

**Its datagrams** are words of text, of up to 8,192 bytes:

    start 7 10 soft-sip=300/30 hard-sip=900/20 soft-puff=400/30 hard-puff=1200/20
    data 7 0 0 prompt:hard-puff 500 800 1100 fired:soft-puff
    data 7 4 1500 600 0 undo
    ask 7
    end 7 7

- `start SESSION PERIOD SETTINGS` begins a session, with a sample every PERIOD ms (1 to 100). Each session needs an unused number, such as the time in seconds. It may be lower than the last. Start a new one whenever the settings change.
- `data SESSION FIRST …` has consecutive samples, of which the first is number FIRST, counting from 0. A sample may be followed by up to three events: `prompt:COMMAND` when the player is asked to practice one, `fired:COMMAND` when that sample fires one, and `undo`.
- `end SESSION COUNT` says how many samples there were. A session can have 5,000,000, which is 83 minutes at 1 ms, and the controller has to start a new one by then. Later samples are refused as `malformed`.
- `ask SESSION` asks whether to change settings. See below.

The controller starts and ends a session only between breaths. Half a breath would be judged as a whole one.

The reply repeats the first words, as in `ok data 7 4`, and except for an `ask`, `ok` means that it's on disk. Send `start` until it's acknowledged. The rest may arrive in any order, and may be sent again, unchanged, until they are. A refusal, such as `no data 7 4 conflict`, ends in `malformed`, `unknown_session`, `conflict` (with what's saved), `full` (a new session, on a full server) or `try_again`.

The controller has each `start` acknowledged before it sends the next, since the order in which they're saved decides which settings are current. A `start` with a saved session's number never changes that order. It's taken for a repeat if it's identical, and is refused as a `conflict` otherwise. While a change is under way, a copy of a forgotten session's `start` is a `conflict` too. If a new session's `start` gets `conflict`, give it another number. If it gets `full`, keep the settings and keep sending that `start`, about once a second. It's accepted once he has forgotten enough sessions, or has typed `revert`.

**Taking settings.** Send `ask` about once a second, with the number of the session that the controller is in. It changes nothing, and is refused as `end` is, with `malformed` or `unknown_session`. Only the latest session is ever given settings, as the table under "Settings on trial" says. The reply has none, or all four:

    ok ask 7 none
    ok ask 7 soft-sip=300/30 hard-sip=900/20 soft-puff=200/30 hard-puff=1200/20

- Given settings for the session that it's in, the controller starts a new session with exactly those, between breaths. It does so even if they're the ones that it has, since that's how the server learns that a change has gone back.
- If an `ask` for the session that it's in gets `unknown_session`, after that session's `start` was acknowledged, he has forgotten the session. It starts a new one with the settings that it has, between breaths.
- It ignores a reply for any other session, which is a late one.
- It keeps sending samples while he rests, since they're what times a trial.

## The code

| In src/ | Job |
|-|-|
| main, collector, packets | Starting up, and the controller's datagrams |
| talk, refusals, reports | The player's commands, and the pages that answer them |
| state, trials | The saved data, and the stages of a change |
| loading, staleness | Which sessions a command is about, and when advice is stale |
| recordings, breaths, labels | From samples to labeled breaths |
| tuning, search, advice, tradeoffs, strength | Settings, suggestions and the numbers on the pages |
| main.tests, scenes/ | Tests of the whole server in simulation, a file for each topic |
| model.tests, trial_model.tests | Plain models of this page, which share no functions with the server |

To check a change, run `stet prove --thorough` and then `stet test --thorough --scripts`. NOTES.md has the rules that must always hold.

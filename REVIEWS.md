# Reviews
The six bugs below have since been fixed, and have tests.

## 2027-01-09, at 2511371
Tried on the built server: odd numbers and text, datagrams of 1,024 and 1,025 bytes, IPv6, a source port of 0, a saved `settings` line, a full table of senders, stopping a hard flight from a console, and the motion switch and `fade` under steady and shaking streams, with a second sender and with a gap in the stream.

Also searched about 115,000 flights, with varied settings, on a throwaway copy of the motion arithmetic. None took a leg within 4.9 cm of an end or over 0.55 m/s, tilted or returned at over 2.5°/s, turned past `lean`, or took over 20 s to get home.

### Bug: `motion=on` during a buffet rolls the deck over
**Input.** On a fresh server, with the starting settings, A sends `detach 1`. It then streams a light roll buffet of 5 Hz, and never stops: at tick i, its cue is `0 0 0 R 0 0`, where R = 0.5 cos(2πi/20). B sends `tune 1 motion=off`, and 2 s later `tune 2 motion=on`, just before a cue with R = 0.5.

**Right answer.** The deck takes up the buffet and stays about level, as the aircraft does. Rule 10 in NOTES.md says that changing the settings never gives the pilot a jolt that the aircraft didn't, and this aircraft only rocks by 0.03°.

**What it did.** The deck rolled to 8.2° in 3 s, at up to 4.9°/s, which is twice what a pilot notices. The pilot got a false sideways push of up to 1.4 m/s², and could feel it for 5.9 s.

| The same stream | Largest roll | False sideways push |
|-|-|-|
| With no switch | 0.0005 rad | 0.01 m/s² |
| As a new stream, begun at R = 0.5 or at R = 0 | 0.003 rad | 0.03 m/s² |
| Off for 2 s | 0.144 rad | 1.40 m/s², felt for 5.9 s |
| Off for 2 ticks | 0.157 rad | 1.53 m/s², felt for 6.3 s |
| Off for 2 s, with 1 in place of 0.5 | 0.275 rad | 2.66 m/s², felt for 9.9 s |

It takes no lucky timing: of ten evenly spaced moments for `motion=on` in half a cycle, seven gave a push that a pilot notices. A heave buffet of 2 m/s² at 5 Hz moves the deck by 21 cm after the switch, and by 2 mm without it.

NOTES.md does say that the first cue counts as having lasted, "even if it's the peak of a bump". But it doesn't say that the deck then swings away, and the switch is there for a pilot who feels ill.

**A milder case, with `fade`.** Tune `fade=0.25,0.25,0.25,0.1,1,1`, stream R = 0.5 cos(2πi/50) for 5 s, and tune the roll's fade to 1, five ticks after a peak. The deck rolls to 0.038 rad at up to 3.6°/s, with a false push of 0.37 m/s² that's felt for 2.2 s. With either fade kept throughout, it stays within 0.005 rad.

### Closed by the owner, as they stand
Each was seen, and could hurt a user. README.md gives them as limits.
1. **A full table locks the console out of the motion switch.** With 10,000 senders known and A streaming, a new console's `tune 1 motion=off` is refused as `too_many_senders`, and the flight goes on. Should `motion=off` always get through?
2. **One cue from someone else brings the jolt back.** A streams `2 0 0 0 0 0` through the switch. Just after `motion=on`, B sends one cue of zeros. A is refused as `busy` for 250 ms, and then its steady push begins with the whole jolt of 2 m/s². The push begins the same way if the bridge goes with the motion on.
3. **One refused cue from someone else takes a new stream's first jolt away.** B's cue of zeros is refused as `motion_off`, and the motion is turned on at once. A's first cue ever, `2 0 0 0 0 0`, then gets no jolt, and only a slow tilt. Its error does say so.

## 2027-01-09, at abd833c
A second look, where the review above didn't go. All of it ran on the built server: a buffet under `lean`, on top of a steady push, and in a stream that stops; streams of 50 to 400 cues a second; stalls; a restart in flight; a console that reuses its port; and coming home under a stream of zeros, which took at most 18 s after four hard flights. The bug above is still there to fix, since no code has changed.

Five bugs follow, worst first. The first four all need a cue that shakes, and none needs the motion switch. Each is on a fresh server after `detach 1`, with the starting settings unless it says otherwise. W is cos(2πi/20) at tick i, which is a buffet of 5 Hz.

### Bug 1: a stream that stops in a buffet rolls the deck over
**Input.** Stream `0 0 0 W 0 0` for ticks 0 to 300, and then send nothing, as when the simulator is paused or shut down.

**Right answer.** The deck stays about level, since the aircraft only rocked by 0.06°. SPEC.md says that silence settles the platform gently, and rule 5 that it comes to rest with no jolt. README.md does say that a cue lasts for 250 ms, but not that stopping can then throw the deck.

**What it did.** The deck rolled to 15.3°, at up to 10.6°/s. The pilot got a false sideways push of up to 2.6 m/s², and could feel it for 8.8 s. Ended at the same moment by `motion=off`, or by a last cue of zeros, it stayed within 0.1°.

At half that buffet it rolled to 4.3°, and seven of ten evenly spaced moments for stopping gave a push that a pilot notices. After a heave buffet of 2 m/s², the deck dropped by 48 cm.

### Bug 2: with `lean` set, a buffet makes the deck tilt fast enough to notice
**Input.** Send `tune 2 lean=1`, and stream a takeoff on a rough runway for 7 s: `3 0 0 0 P 0`, where P = 0.5 W.

**Right answer.** The tilt builds at 2.5°/s, with the buffet on top, as it does with `lean=off`. Rules 6 and 12 say that the pilot doesn't notice the tilting, under any settings.

**What it did.** It tilted at up to 6.5°/s. These rates are averages over a whole cycle, so the buffet's own motion isn't in them.

| Flight | Fastest tilt | Time above 2.6°/s |
|-|-|-|
| `lean=off`, or `lean=1` with no buffet | 2.5°/s | none |
| `lean=1` | 6.5°/s | 2.5 s |
| `lean=5` | 5.7°/s | 2.4 s |
| README.md's `tilt=4 lean=2`, with the surge reversed after 3 s | 4.0°/s | 1.3 s |

An irregular buffet did it too. README.md's `tilt=2 lean=1` didn't. With a yaw buffet as well, `3 0 0 0 P W` under `lean=1` also **swung the deck 17° in yaw, at up to 8°/s**, though the aircraft holds its heading. With `lean=off` it yawed by 0.15°.

### Bug 3: at 60 cues a second, a vibration near 20 Hz becomes a slow, large roll
**Input.** Send a cue every 1/60 s for 10 s, without waiting for replies. At t seconds it's `0 0 0 R 0 0`, where R = cos(2π × 19.8 t), as a helicopter's rotor might give.

**Right answer.** The deck trembles and stays level, since the aircraft rocks by 0.004°. Nothing asks a simulator to stream at the platform's own rate, and 60 frames a second is a usual one.

**What it did.** In six runs the deck rolled to between 5° and 10°, at 4 to 8°/s, with a false sideways push of 0.9 to 1.7 m/s². At 120 cues a second it rolled to 7° and 10°. At 50 or 100 it stayed within 0.8°, and so did a vibration of 5 or 15 Hz at 60. At exactly 20 Hz it depends on when the stream begins, and twelve runs gave from 0.5° to 16°.

### Bug 4: a buffet in a steady pull holds the deck at the top of its travel
**Input.** Stream `0 0 H 0 0 0` for 15 s, where H = -1 + W. That's a gentle pull of 1.1 g in rough air.

**Right answer.** Once the pull's jolt has faded, the deck drifts back toward center, as SPEC.md says, and gives the buffet from there. It does so for H = -2 + W and for H = -1 + 0.5 W, and the pilot then feels nearly all of the buffet.

**What it did.** The deck rose by 0.595 m in 5 s and stayed there, with its legs at 3.34 m. The pilot felt 39% of the buffet, and `scale`, which all six axes share, fell to 0.32 in each cycle. H = -1 + 2 W and H = -0.5 + W held it at the top too.

### Bug 5, a small one: after a stall, a cue is played in the past
**Input.** Stop the process with SIGSTOP, here at tick 10. After 3 s, send `cue 2 2 0 0 0 0 0` and `status`, and then SIGCONT.

**Right answer.** The cue is played at about tick 310, from center. NOTES.md says that the missed ticks are made up before another packet is read.

**What it did.** In three runs of three, the cue got `ok 2 tick=11`, which is 3 s before it was sent. The `status` had `tick=310 state=settling`, with the deck already 39 cm forward.

### Closed by the owner, as they stand
Each was seen, and could hurt a user. README.md gives them as limits.
1. **A stop can be ignored with no reply.** A console that has followed "Stopping a flight" once, and sends `tune 1 motion=off` again from the same port, is ignored, and the flight goes on. So is a one-line command that gets a port which an earlier one had, however long ago. In one trial that first happened on the 203rd command. Should a stop with an old number be obeyed, or at least answered?
2. **A delayed `detach` takes the bridge away from people who are boarding.** B's `attach 1` is accepted, A's `detach 1` arrives after it, and A's next cue moves the deck. Should an `attach` outrank a `detach` that was sent before it?
3. **A restart undoes a stop and the tuning.** After `tilt=2 lean=1` and `motion=off`, a restarted server has `tilt=15 lean=off motion=on`. The bridge does hold the stream off, but the next `detach` flies it untamed, and a cue's reply doesn't show the settings. Should they be saved, or the motion start off?

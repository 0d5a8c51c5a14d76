# Reviews

## 2027-01-09, at 2511371
Tried on the built server: odd numbers and text, datagrams of 1,024 and 1,025 bytes, IPv6, a source port of 0, a saved `settings` line, a full table of senders, stopping a hard flight from a console, and the motion switch and `fade` under steady and shaking streams, with a second sender and with a gap in the stream.

Also searched about 115,000 flights, with varied settings, on a throwaway copy of the motion arithmetic. None took a leg within 4.9 cm of an end or over 0.55 m/s, tilted or returned at over 2.5°/s, turned past `lean`, or took over 20 s to get home.

### Bug: `motion=on` during a buffet rolls the deck over
**Input.** On a fresh server, with the starting settings, A sends `detach 1`. It then streams a light roll buffet of 5 Hz, and never stops: at tick i, its cue is `0 0 0 R 0 0`, where R = 0.5 cos(2πi/20). B sends `tune 1 motion=off`, and 2 s later `tune 2 motion=on`, just before a cue with R = 0.5.

**Right answer.** The deck takes up the buffet and stays about level, as the aircraft does. Rule 10 in NOTES.md says that changing the settings never gives the pilot a jolt that the aircraft didn't, and this aircraft only rocks by 0.03°.

**What it did.** The deck rolled to 8.2° in 3 s, at up to 4.9°/s, which is twice what a pilot notices. The pilot got a false sideways push of up to 1.4 m/s², and could feel it for 5.9 s.

| The same stream | Largest roll | False sideways push |
|-|-|-|
| With no switch | 0.0005 rad | 0.01 m/s² |
| As a new stream, begun at R = 0.5 or at R = 0 | 0.003 rad | 0.03 m/s² |
| Off for 2 s | 0.144 rad | 1.40 m/s², felt for 5.9 s |
| Off for 2 ticks | 0.157 rad | 1.53 m/s², felt for 6.3 s |
| Off for 2 s, with 1 in place of 0.5 | 0.275 rad | 2.66 m/s², felt for 9.9 s |

It takes no lucky timing: of ten evenly spaced moments for `motion=on` in half a cycle, seven gave a push that a pilot notices. A heave buffet of 2 m/s² at 5 Hz moves the deck by 21 cm after the switch, and by 2 mm without it.

NOTES.md does say that the first cue counts as having lasted, "even if it's the peak of a bump". But it doesn't say that the deck then swings away, and the switch is there for a pilot who feels ill.

**A milder case, with `fade`.** Tune `fade=0.25,0.25,0.25,0.1,1,1`, stream R = 0.5 cos(2πi/50) for 5 s, and tune the roll's fade to 1, five ticks after a peak. The deck rolls to 0.038 rad at up to 3.6°/s, with a false push of 0.37 m/s² that's felt for 2.2 s. With either fade kept throughout, it stays within 0.005 rad.

### For the owner to decide
These are gaps that README.md or NOTES.md already names. Each was seen, and could hurt a user.
1. **A full table locks the console out of the motion switch.** With 10,000 senders known and A streaming, a new console's `tune 1 motion=off` is refused as `too_many_senders`, and the flight goes on. Should `motion=off` always get through?
2. **One cue from someone else brings the jolt back.** A streams `2 0 0 0 0 0` through the switch. Just after `motion=on`, B sends one cue of zeros. A is refused as `busy` for 250 ms, and then its steady push begins with the whole jolt of 2 m/s². The push begins the same way if the bridge goes with the motion on, which is the open question in NOTES.md.
3. **One refused cue from someone else takes a new stream's first jolt away.** B's cue of zeros is refused as `motion_off`, and the motion is turned on at once. A's first cue ever, `2 0 0 0 0 0`, then gets no jolt, and only a slow tilt. Its error does say so.

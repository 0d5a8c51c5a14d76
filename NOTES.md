# Notes

## Open questions
There are none.

## Rules that must always hold
1. Under any settings, no leg is ever too long or too short, or moves too fast. Every leg stays 4 cm from its ends.
2. A cue that's too much is made weaker for all six legs together, so what the settings leave of it still points the same way.
3. Nothing moves while the boarding bridge is attached, and the bridge never attaches to a moving platform.
4. A late or duplicate packet changes nothing.
5. Under any settings, if my stream stops, the platform comes to rest at center, with no jolt.
6. Under any settings, the pilot doesn't notice the platform tilting or creeping back to center. In a buffet, that holds within README.md's [limits on buffets](README.md#buffets).
7. A reply tells me the truth about the pose, and about what the pilot didn't get to feel. The reply to my cue says that of my own cue, whether or not it was played.
8. A refused cue never moves the platform, then or later. A copy from a sender that isn't remembered counts as a new cue.
9. Changing the settings never gives the pilot a jolt that the aircraft didn't.
10. A `tune` is taken whole or not at all.
11. While the motion is off, no cue moves the deck, and it comes home. Only a `tune` that says so turns the motion back on.
12. A buffet shakes the deck where it is, and doesn't carry it away, within the limits that README.md gives. That's so even when the stream stops, under `lean`, and across a change of settings.

## Other rules
### Requests
- An acceleration beyond ±10,000 is invalid. A datagram gets no reply if it's over 1,024 bytes, isn't UTF-8, or doesn't begin with one of the six requests' words.
- An invalid request doesn't use up its number. If a `tune` has several mistakes, the advice is about the first setting at fault.
- If several cues arrive within one tick, all get that tick's report. Until a stream has two ticks with a cue, only a tick's last cue is played.
- If the process stalls, it makes up the missed ticks before it reads another packet. SIGTERM ends it at once.

### Jolts and tilts
- A jolt goes on fading while a gain of 0 or `lean` keeps it from the pilot, and lifting those gives whatever is left of it. It doesn't fade while its cue is overdue, so the rest of it is given if the next cue comes in time.
- A push that has ended or eased calls for less tilt at once, unless its cue has just made two brief swings. It then keeps the lasting push's tilt.
- A sustained heave or turn can't be given, and shows in `error`.
- Cues aim to keep each leg 5 cm from its ends, and the deck within 0.45 m of center in surge and sway, 0.6 m in heave, 0.33 rad in roll and pitch, and 0.3 rad in yaw.
- The share that weakens a tilt is the same for roll and pitch, and shows in `error` but not in `scale`.
- The deck parks once it's within about a micrometer of center, and takes up the rest in that tick. That feels like under 0.02 m/s², and isn't in `error`.

### `lean`
- `lean` holds for roll and for pitch separately. It's measured from the tilt that `gain`, `fade` and `tilt` call for, even if the legs have no room for all of that.
- A deck that's already turning when `lean` or the tilt changes brakes gently, so it may swing farther off before it creeps back.
- While the deck is farther off than `lean`, a turn toward the tilt is given, unless it's shaking. A turn away from it can only slow the creep back a little, or take back what an earlier turn added to it.
- On a tilted deck, a yaw in the cabin's axes also changes the deck's roll or pitch. So `lean` fades it too, and `lean=0` gives a yaw only on a level deck.

### The motion switch
- A cue that was accepted just before `motion=off`, in the same tick, still gets `ok`. It isn't played, and its error says so.
- Turning the motion off ends the streamer's turn, and once it's on again, the first to send a cue is the streamer. But if it's off and on again within one tick, the running cue isn't dropped.
- A stream has run through the switch if a cue, from anyone, was running or was refused while the motion was off, in the 250 ms before the first cue that's played. A refused cue's numbers are never used.

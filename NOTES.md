# Notes

## Open questions
- **Should `scale` come back slowly in a buffet, as `lean`'s share does?** While a hard jolt uses up the legs' room, softening gives a buffet more one way than the other. In a takeoff on a very rough runway, that can tilt the deck at 6°/s for a while, against rule 6. A slow recovery should mend it, but would also weaken jolts that there's room for, for up to 2 s, in any stream with some noise in it. The ticket doesn't let that change, so softening is as it was, and README.md gives the limit.

## Rules that must always hold
1. No leg is ever too long or too short, or moves too fast.
2. A cue that's too much is made weaker for all six legs together, so what the settings leave of it still points the same way.
3. Nothing moves while the boarding bridge is attached, and the bridge never attaches to a moving platform.
4. A late or duplicate packet changes nothing.
5. If my stream stops, the platform comes to rest at center, with no jolt.
6. The pilot doesn't notice the platform tilting or creeping back to center.
7. A reply tells me the truth about the pose, and about what the pilot didn't get to feel.
8. The reply to my cue tells me how much of that cue the pilot didn't feel, whether or not it was played.
9. A refused cue never moves the platform, then or later. A copy from a sender that isn't remembered counts as a new cue.
10. Changing the settings never gives the pilot a jolt that the aircraft didn't.
11. A `tune` is taken whole or not at all.
12. Rules 1, 5 and 6 hold under any settings.
13. While the motion is off, no cue moves the deck, and it comes home.
14. Only a `tune` that says so turns the motion back on.
15. Every leg stays 4 cm from its ends.
16. A buffet shakes the deck where it is, and doesn't carry it away, within the limits that README.md gives.
17. That's so when the stream stops, under `lean`, and across a change of settings.

## Other rules
- One sender streams at a time. Another may take over once that one's last cue has run out, even while the platform is settling.
- If several cues arrive within one tick, all get that tick's report, but each with its own error. Until a stream has two ticks with a cue, only a tick's last cue is played.
- A jolt doesn't fade while its cue is overdue. The rest of it is given if the next cue comes in time.
- A push that has ended or eased calls for less tilt at once, unless its cue has just made two brief swings. It then keeps the lasting push's tilt.
- A refused packet uses up its number, except for `too_many_senders`. An invalid one doesn't.
- `attach` doesn't bring the platform home. Turn the motion off, stop the stream or send exact zeros, and wait, which can take about 20 s.
- The deck parks once it's within about a micrometer of center, and takes up the rest in that tick. That feels like under 0.02 m/s², and isn't in `error`.
- A sustained heave or turn can't be given, and shows in the error.
- Cues aim to keep each leg 5 cm from its ends, and the deck within 0.45 m of center in surge and sway, 0.6 m in heave, 0.33 rad in roll and pitch, and 0.3 rad in yaw.
- Roll, pitch and yaw share the 2.5°/s, so a tilt builds more slowly while the deck is also returning from a turn.
- A tilt is weakened by a share of its own, for roll and pitch alike, which shows in `error` and not in `scale`.
- An acceleration beyond ±10,000 is invalid. A datagram gets no reply if it's over 1,024 bytes, isn't UTF-8, or doesn't begin with one of the six requests' words.
- If the process stalls, it makes up the missed ticks before it reads another packet.
- Nothing is saved. SIGTERM ends the server at once, and it starts again at center with the bridge attached and the starting settings.
- A jolt goes on fading, even while a gain of 0 or `lean` keeps it from the pilot. Lifting those gives whatever is left of it.
- `lean` holds for roll and for pitch separately. It's measured from the tilt that `gain`, `fade` and `tilt` call for, even if the legs have no room for all of that.
- A deck that's already turning when `lean` or the tilt changes brakes gently, so it may swing farther off before it creeps back.
- While the deck is farther off than `lean`, a turn toward the tilt is given, unless it's shaking. A turn away from it can only slow the creep back a little, or take back what an earlier turn added to it.
- On a tilted deck, a yaw in the cabin's axes also changes the deck's roll or pitch. So `lean` fades it too, and `lean=0` gives a yaw only on a level deck.
- If a `tune` has several mistakes, the advice is about the first setting at fault.
- A cue that was accepted just before `motion=off`, in the same tick, still gets `ok`. It isn't played, and its error says so.
- If the motion is off and on again within one tick, the running cue isn't dropped.
- Turning the motion off ends the streamer's turn. Once it's on again, the first to send a cue is the streamer.
- A stream has run through the switch if a cue, from anyone, was running or was refused while the motion was off, in the 250 ms before the first cue that's played. A refused cue's numbers are never used.
- `detach` isn't a setting, so with the motion on, a steady push begins with a jolt when the bridge goes.

# Notes

## Open questions
- **Does rule 9 cover a second copy of a cue from a sender that there was no room for?** A refused cue is never kept, and a copy of it is ignored, since its number is used up. But a full table can't remember a newcomer's number. So if a cue was refused for `too_many_senders`, and the same datagram comes again once there's room, it counts as new, and may be played and answered `ok`. So does a copy from a sender that's been forgotten. Ruling that out would take a table with no limit, or a change to the protocol, such as having each cue quote a recent `tick`.

## Rules that must always hold
1. No leg is ever too long or too short, or moves too fast.
2. A cue that's too much is made weaker for all six legs together, so it still points the way that I asked.
3. Nothing moves while the boarding bridge is attached, and the bridge never attaches to a moving platform.
4. A late or duplicate packet changes nothing.
5. If my stream stops, the platform comes to rest at center, with no jolt.
6. The pilot doesn't notice the platform tilting or creeping back to center.
7. A reply tells me the truth about the pose, and about what the pilot didn't get to feel.
8. The reply to my cue tells me how much of that cue the pilot didn't feel, whether or not it was played.
9. A refused cue never moves the platform, then or later.

## Other rules
- One sender streams at a time. Another may take over once that one's last cue has run out, even while the platform is settling.
- If several cues arrive within one tick, only the last is played. All get that tick's report, but each with its own error.
- A refused packet uses up its number, except for `too_many_senders`. An invalid one doesn't.
- `attach` doesn't bring the platform home. Stop the stream or send exact zeros, and wait, which can take about 20 s.
- The deck parks once it's within about a micrometer of center, and takes up the rest in that tick. That feels like under 0.02 m/s², and isn't in `error`.
- A jolt fades over about 0.25 s, and the start of a turn over about 1 s. A sustained heave or turn can't be given, and shows in the error.
- Cues aim to keep each leg 5 cm from its ends, and the deck within 0.45 m of center in surge and sway, 0.6 m in heave, 0.33 rad in roll and pitch, and 0.3 rad in yaw.
- Roll, pitch and yaw share the 2.5°/s, so a tilt builds more slowly while the deck is also returning from a turn.
- A tilt is weakened by a share of its own, for roll and pitch alike, which shows in `error` and not in `scale`.
- An acceleration beyond ±10,000 is invalid. A datagram gets no reply if it's over 1,024 bytes, isn't UTF-8, or doesn't begin with one of the four requests' words.
- If the process stalls, it makes up the missed ticks before it reads another packet.
- Nothing is saved. SIGTERM ends the server at once, and it starts again at center with the bridge attached.

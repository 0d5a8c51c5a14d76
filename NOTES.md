# Notes

## Open questions
- **What makes a packet late?** The spec doesn't say, and the two ends share no clock. Here a packet is late if one with a higher number has already come from the same sender. One that was delayed but not overtaken still counts.
- **Who may move the bridge?** Here anyone who can reach the port may, since the spec has no accounts.

## Rules that must always hold
1. No leg is ever too long or too short, or moves too fast.
2. A cue that's too much is made weaker for all six legs together, so it still points the way that I asked.
3. Nothing moves while the boarding bridge is attached, and the bridge never attaches to a moving platform.
4. A late or duplicate packet changes nothing.
5. If my stream stops, the platform comes to rest at center, with no jolt.
6. The pilot doesn't notice the platform tilting or creeping back to center.
7. A reply tells me the truth about the pose, and about what the pilot didn't get to feel.

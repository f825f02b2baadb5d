# Notes

## Open questions
- **Does time that nobody can vouch for pause the count, or restart it?** It pauses it. The spec gives only traffic as a reason to restart, so the quiet periods on both sides of a restart or a gap add up.
- **How long is long enough?** The spec gives no figures. The defaults are 90 quiet days before a notice, 14 of notice and 30 of trial shutdown. Equipment that's used once a year needs a longer policy, or a mark.
- **Is a silent port with its link up unused?** Something is plugged in and powered, so it's listed for inspection and isn't proposed.
- **Is what the switch sends to a port traffic?** Yes, even if it's only broadcasts.
- **Did a new switch get the same cables in the same ports?** An export can't say, so the evidence follows only once an administrator confirms where the cables went.

## Rules that must always hold
1. Time that the counters can't vouch for never counts as quiet, and no time counts twice.
2. Any traffic cancels a pending release and restarts the count.
3. A port marked for emergency equipment or as a link between switches is never proposed, even after its switch is replaced.
4. No port is released without its full quiet time, then a full notice, and then a full trial shutdown.
5. Nothing is proposed on the strength of old exports.
6. A command that fails or is interrupted leaves the evidence whole: all of its change is saved, or none.
7. No equipment is ever changed.

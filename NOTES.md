# Notes

## Open questions
- **Can a station's sequence numbers start again,** as after a reboot? The spec says that station and number identify a reading, so this assumes not. If one did, its new readings would be refused as conflicts, and it would need a new name.
- **Should the other version of a conflicting resend be kept?** It's reported in full and not stored, so the first version stands. There's no way to amend a reading.

## Rules that must always hold
1. A reading that was acknowledged is never lost, whenever the process is killed or the power fails.
2. No reading appears twice, whatever is resent, and however often the store recovers.
3. A reading whose station and number are new is stored, however low the number and however late it comes.
4. A resend never changes a stored reading. If its contents differ, I'm told, and it isn't acknowledged.
5. A sealed file is never rewritten.
6. A query gives exactly the readings in its range, in time order, whichever files hold them.
7. A damaged file is reported. It never passes for fewer readings, or for other ones.

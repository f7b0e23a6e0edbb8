# Notes

## Open questions
- **Can a station's sequence numbers start again,** as after a reboot? The spec says that station and number identify a reading, so this assumes not. If one did, its new readings would be refused as conflicts, and it would need a new name.
- **Should the other version of a conflicting resend be kept?** It's reported in full and not stored, so the first version stands. There's no way to amend a reading.
- **Should a late reading be taken when its span's sealed partition is damaged?** Its correction segment would be sound, but no query could print it until the store is restored. So it's refused, and the station keeps it to resend.
- **Must a store notice files that were swapped by hand?** Another store's file of the same name can pass for this one's, and so can an older head if nothing has been sealed since. A query then prints other readings or fewer, and verify says ok, which are exceptions to rule 7. A store's own id in each checksum would stop the first, and needs a new file format. The second looks just like a killed load.
- **May a running load trust checked bytes for a minute?** In that time it can acknowledge a reading in a span that has just been damaged, and that no query can print. Otherwise it would have to read the whole span again for every batch.

## Rules that must always hold
1. A reading that was acknowledged is never lost, whenever the process is killed or the power fails.
2. No reading appears twice, whatever is resent, and however often the store recovers.
3. A reading whose station and number are new is stored, however low the number and however late it comes.
4. A resend never changes a stored reading. If its contents differ, I'm told, and it isn't acknowledged.
5. A sealed file is never rewritten.
6. A query gives exactly the readings in its range, in time order, whichever files hold them.
7. A damaged file is reported. It never passes for fewer readings, or for other ones.

## Other rules
- A resend is a duplicate if its time and value mean the same, however they're spelled. One with another time is a conflict, even if that time is in another span.
- A station's name is compared byte for byte, and has no commas, double quotes, spaces or control characters. A sequence number is from 0 to 2^64 - 1.
- Times are kept to the nanosecond, in years 0 to 9999, and printed in UTC. Further digits are dropped, and a leap second counts as the next second.
- A value is rounded to the nearest 64-bit float, and has to be finite. -0 is 0.
- Input has no header line. Blank lines, spaces around a line, CR LF and byte-order marks before a line are ignored.
- A malformed line is reported on standard error, and gets no answer on standard output. A last line with no newline counts as malformed, since its value may be cut short.
- A load commits 4 MiB of input at a time, or what has arrived within 100 ms. One that fails or is killed keeps its earlier batches, and may have stored one that it didn't answer.
- A load stops with 3, and stores nothing of that batch, if a reading that it would acknowledge, new or resent, is in a span that has a damaged file, open or sealed. A load that keeps running notices a missing or shortened file at once, and may take a minute to notice other damage to bytes that it has already checked.
- A load that's running stops with 3 if an older head is put back, as by a restore, unless other commands have since brought each segment back to the same counts and ranges of numbers, or beyond.
- A load that's running stops with 3 at its next batch if its store's path no longer leads to the folder that it opened.
- Every command stops with 3 if sealed/ has a segment's file that the head doesn't list. Files with other names are ignored. If nothing has been sealed since an older head, a new command can't tell, and goes on from that head.
- Spans are whole seconds, counted from the start of year 0, so one that divides a day lines up with midnight UTC.
- A span with no readings has no file and isn't sealed, so its first readings make a partition however late they are.
- Late readings for a span share one correction segment until the next seal, and then a new one is started.
- A seal of several segments that's cut off may have sealed only some. One that meets a damaged open file seals the others, and exits with 3.
- A sealed copy replaces its open file only if it has the same readings. If they differ, or a seal was cut off and the open file is now too damaged to compare, both are kept, and loads, seals and verify exit with 3 until the copy is moved out of sealed/.
- If a killed seal left an open file after its commit, and the sealed file is now damaged, both are kept. Loads and seals exit with 3 until the store is restored, or one of the two is moved out.
- A folder with a file named head or seals, or with anything in open/ or sealed/, is taken for a store, so init won't start a new one there.
- A copy of a store has to keep its empty folders. If open/ or sealed/ is missing, verify exits with 3, and a command that would write there exits with 2.
- Readings at the same instant are printed by station and then by number.
- A query has every reading that was acknowledged before it began, and may have some later ones. If it meets damage, it stops with 3 after printing the earlier spans.
- Running init again with the same span does nothing, and with another span is refused.
- If its output is a pipe that has been closed, as by `| head`, a load exits with 2 and any other command with 141.

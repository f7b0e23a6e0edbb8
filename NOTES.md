# Notes

## Rules that must always hold
1. A reading that was acknowledged is never lost, whenever the process is killed or the power fails.
2. No reading appears twice, whatever is resent, and however often the store recovers.
3. A reading whose station and number are new is stored, however low the number and however late it comes.
4. A resend never changes a stored reading. If its contents differ, I'm told, and it isn't acknowledged.
5. A sealed file is never rewritten, except that repair puts a damaged one back, byte for byte as it was sealed.
6. A query gives exactly the readings in its range, in time order, whichever files hold them. It has every one that was acknowledged before it began, and may have some later ones.
7. A damaged file is reported. It never passes for fewer readings, or for other ones. Files that were swapped by hand needn't be noticed.
8. A backup that succeeds passes verify and has, once each, every reading that was acknowledged before it began. No later backup, however it ends, loses or changes one.
9. Repair never loses, doubles or changes a reading, including those that arrived after the backup. It touches no sound file, and never changes the backup.
10. `--ranges` changes only standard output. What's stored, standard error and the exit code are the same, and without it each reading has a line of its own.
11. A load never changes its FILE.
12. Every stored reading was a whole line of some load's input. README.md lists the changes to an input that can't be noticed.
13. A store's span never changes.
14. A stray, which is a file whose name isn't one that the program uses, is never changed, and in a store or a backup it never stops a command.

## Other rules

### Readings
- A station's numbers never restart, and are from 0 to 2^64 - 1. Its name has no commas, double quotes, spaces or control characters, and doesn't begin with a byte-order mark.
- Times are kept to the nanosecond, in years 0 to 9999, and printed in UTC. Further digits are dropped, and a leap second counts as the next second.
- A value is rounded to the nearest 64-bit float, and has to be finite. -0 is 0.
- A resend is a duplicate if its time and value mean the same, however they're spelled. One with another time is a conflict, even if that time is in another span. A conflict's refused version isn't kept.

### The command line
- An option that takes a value can be given only once, even with the same value, while `--ranges` may be repeated. `--station` takes one name that a station could have, and a station with no readings prints nothing.
- Running init again with the same span does nothing, and with another span is refused.
- If its output is a pipe that has been closed, as by `| head`, a load exits with 2 and any other command with 141.

### Loads
- Input has no header line. Blank lines, spaces around a line, CR LF and byte-order marks before a line are ignored.
- A malformed line is reported on standard error, and gets no answer on standard output. A last line with no newline counts as malformed, since its value may be cut short.
- With `--ranges`, a gap in the numbers ends a run even if the store has those between, and so does the end of a batch. Blank and malformed lines don't. Each conflict has its own line.
- A load commits 4 MiB of input at a time, or what has arrived within 100 ms. One that fails or is killed keeps its earlier batches, and may have stored one that it didn't answer.
- A load takes a FILE as it was at the start, and so does `load db < FILE`. It leaves out what's added later, and isn't affected by `mv`. If a part that it has yet to store is overwritten or cut off, it stops with 2 and says that its input changed. It reads the file through first, so one that the system can't read to its end has nothing stored.
- A load refuses with 2, before it reads a line, a FILE that is the store's head, an unfinished save of the head, its list of seals or a segment's file in open/, by any name or link. Any other file in the store's folder may be loaded.
- A load stops with 3, and stores nothing of that batch, if a reading that it would acknowledge, new or resent, is in a span that has a damaged file, open or sealed. A load that keeps running notices a missing or shortened file at once.
- A running load stops with 3 at its next batch if its store has been replaced. That's so if the path leads to another folder, if the span or the file that lists the seals is another, or if a segment has gone or fallen behind the counts and ranges of numbers that the load saw. Otherwise it goes on, as it does in a new store with the same span if it has seen only an empty one.

### Spans, seals and queries
- Spans are whole seconds, counted from the start of year 0, so one that divides a day lines up with midnight UTC.
- A span with no readings has no file and isn't sealed, so its first readings make a partition however late they are.
- Late readings for a span share one correction segment until the next seal, and then a new one is started.
- A seal that's cut off may have sealed only some segments, and the next load or seal finishes those that it had copied. A seal that meets a damaged open file seals the others, and exits with 3.
- A seal that's cut off may leave a segment with both an open file and a sealed one. Before its commit, both are kept if they differ or the open one is too damaged to compare, and loads, seals and verify exit with 3 until the sealed one is moved out. After its commit, both are kept if the sealed one is damaged, and loads and seals exit with 3 until either is moved out. Repairing the store also ends each case.
- Readings at the same instant are printed by station and then by number. A query that meets damage stops with 3 after printing the earlier spans.

### A store's folder
- A file is a segment's only if its whole name is one that the program could give a segment, in a store of any span. So `2027-01-05T063000Z.partition` counts even where spans are an hour, while `XYZ.partition`, a thirteenth month and `.correction-01` are strays. Every command stops with 3 if sealed/ has a segment's file that the head doesn't list.
- A folder with a file named head or seals, or with a segment's file in open/ or sealed/, is taken for a store, so init won't start a new one there.
- A copy of a store has to keep its empty folders. If open/ or sealed/ is missing, verify exits with 3, and a command that would write there exits with 2.

### Backup and repair
- A BACKUP that isn't a backup yet has to be empty, so even a stray gets it refused with 2. It counts as empty if it has only what a killed first backup leaves: empty open/ and sealed/, and an unfinished save of the head.
- A BACKUP with no readable head is damaged (3) if it has a segment's file, or a head beside open/ and sealed/. Otherwise it's other people's files (2).
- A BACKUP that's inside STORE, or isn't its backup, is refused before any segment is read. Either folder may be moved. Two backups of one store aren't backups of each other, so one can't repair or update the other.
- A backup is also refused if it has a reading that STORE lacks, or has with other contents or in another segment. So is one that has sealed, or begun to seal, a segment that STORE hasn't sealed with the same readings.
- A backup reads both folders in full before it writes anything, and stops with 3 at all that verify counts as damage, even a missing empty folder.
- A backup that's cut off leaves a sound store, which may have some of the new readings, and may list as open a segment that STORE has sealed.
- A load or seal that commits nothing leaves BACKUP a backup, and so does backing it up or repairing it.
- Loads and seals wait while a store's first backup writes a random id in its head, and while repair puts files back, but not while it looks for damage. A load, seal, repair or second backup that would write to BACKUP waits for a running backup.
- Repair can put back a segment whose file in BACKUP is sound and has all its readings, even if it has been sealed since. It takes a backup that's ahead of STORE, and adds no reading that STORE doesn't list. If STORE was put back by hand, an open segment that the backup has in other batches, or has sealed, may be left unrepaired.
- Repair counts damage to the sealed copy that a cut-off seal left as its segment's, but never replaces a copy that reads back with as many readings or more.
- Repair says on standard error why a segment is unrepaired, and what verify still finds. A segment's file in BACKUP that the system can't read counts as unsound.

# Reviews

## 2027-01-06, at 3941800
Three bugs, each seen more than once on the built program. No kill or full disk lost or doubled a reading.

### What was tried
- The edges of times, numbers, values and spans, odd station names, and a line that's cut short.
- A slow sender over a pipe, a FIFO, a socket and a terminal. Closed and full outputs, and a query piped into a load of the same store.
- Links to a store and to its files, one store inside another, and a FILE or a store that's cut or replaced under a load.
- About 760 random runs of 50 steps, compared with a plain list. They loaded with and without `--ranges`, sealed, queried, backed up, damaged and repaired files, and let the backup take over, with real kills and full-disk errors at system calls.
- Three loads of one backlog at once, beside seals, backups and repairs.
- 21.6 million readings, and 86,400 one-second spans, which took 35 s to load.

### Bugs, worst first

#### 1. A FILE that's overwritten during a load gets a made-up reading stored
The `sleep` stands for a slow link that takes the answers, and the `cp` for the next upload to the same name.

```sh
seq -f 'KIL,%.0f,2027-01-05T06:00:00Z,1' 216000 > in
seq -f 'UWE,%.0f,2027-01-05T09:00:00Z,9' 216000 > next
tremor init db
tremor load db in | (sleep 1; cp next in; cat > answers)
tremor query db --station KWE
```

**Right:** only readings that were sent are stored, since a stored one can never be changed or removed. The load could stop with 2, as it does when FILE is cut short while in use.

**Seen:** the load exits with 0 and no warning, and has stored and acknowledged `KWE,127233,2027-01-05T09:00:00Z,9`, which is in neither file. `verify` says ok. With another pair of files, the made-up reading had the first file's station and number and the second's time and value. So that station was told `stored` for a reading that the store doesn't have. With `mv` in place of `cp`, all is well.

#### 2. A waiting load changes the span of a store that was set up again, and queries then miss a reading
The operator starts a load, sees that the span is wrong, empties the folder and runs `init` again.

```sh
tremor init db --span 1h
(sleep 2; echo UWE,1,2027-01-05T06:20:00Z,2) | tremor load db &
sleep 1; rm -r db/*; tremor init db --span 24h
echo KIL,1,2027-01-05T06:30:00Z,1 | tremor load db; wait
tremor query db --from 2027-01-05T06:00:00Z
```

**Right:** the span stays 24h, since README.md says that it can't be changed, and the query prints KIL's acknowledged reading (rule 6). The waiting load either goes by the new span, or stops with 3 as it does after `rm -r db`.

**Seen:** both loads answer `stored`, and `status` says that the span is 1h. The query prints only UWE's reading, and exits with 0. Without `--from`, it prints 06:30 before 06:20. `verify` and `backup` exit with 3. The waiting load had seen only an empty store, so the case is a narrow one.

#### 3. Resending many stations' backlogs takes minutes
The input is twelve hours from each of 100 stations, one station after another, and it's loaded twice.

```sh
python3 -c "
for s in range(100):
  for n in range(216000):
    print(f'S{s},{n},2027-01-01T{n//18000:02}:{n//300%60:02}:{n%300/5:04.1f}Z,1')" > in
tremor init db
tremor load db in > /dev/null
tremor load db in > /dev/null
```

**Right:** about 10 s for the second load, which is what the same resends take in time order. Loading a file again is the ordinary way to recover when its answers were lost.

**Seen:** the right counts, in a time that grows with the square of the number of stations.

| Stations | First load | Second load |
|-|-|-|
| 25 | 3 s | 8 s |
| 50 | 5 s | 30 s |
| 100 | 11 s | 114 s |

### For the owner to decide
README.md or NOTES.md allows each of these, or comes close to it. Each was reproduced, and could hurt a user.

1. **Should sound files be readable when another is damaged?** If a correction segment is lost and the backup lacks it, no query prints that station's readings from the span's sound partition. If `seals` is lost, no query works at all, and `repair` refuses though the backup has the very same bytes. README.md says to have the stations resend, but they may have cleared what was acknowledged.
2. **Should one unrepaired segment stop all backups?** Loads go on acknowledging readings in other spans, and none of those can be backed up.
3. **May a running load trust checked bytes for a minute?** After a byte of its open file was changed, it answered `stored` and exited with 0, for a reading that no query can print.
4. **Should a load refuse files that have hard links?** After `cp -al db db2`, and a load of one reading into each, db's acknowledged reading was gone. Its query printed db2's in that place, with 0, though `verify` found it. README.md's warning on hand copies doesn't cover this.
5. **Should a query and a load check a file against what the store lists, as `verify` does?** With another store's file swapped in, the query printed a station that was never loaded, with 0, and a load added to that file.
6. **Are the limits on hand copies acceptable?** `repair`, from a backup that a hand copy had updated, changed a value from 1 to 9 and exited with 0. With an older head put back, an acknowledged reading was gone and `verify` said ok.
7. **Should a station's name be refused if it has invisible characters?** A resend with a zero-width space or a byte-order mark after the name is stored as another station's, and a query prints two lines that look the same.

Two other named gaps did no harm. `load db in >> in` adds its answers to FILE, but stores every reading and ends. A gap in the numbers ends a run, which is the safe answer to the open question in NOTES.md.

## 2027-01-07, at 308b93a
Three more bugs, each seen more than once on the built program. None loses or doubles a reading, or gives a wrong one. The code hasn't changed since the last review, so its bugs and questions are still open, and aren't repeated here.

### What was tried
- Stores with thousands of segments, 1,500 corrections to one span, 500,000 stations, and a year from 500 stations. Readers were run across a large seal.
- About 9,000 runs with one system call failing, by an I/O error, a denial or a lack of descriptors. They covered each command but `status`, and stores with a seal that was cut off.
- Other people's files whose names are like a segment's or aren't UTF-8, odd paths, and empty or repeated options.
- 300,000 random readings with offsets, nanoseconds and floats of every size, compared with Python's, queried by range and loaded back from a query.
- A store that was written before backups came, a backup of a backup, and a lost `open/` or `sealed/`.
- A 50 MB line, patterned sequence numbers, a limit of 32 open files, signals, and a live station beside three bulk loads, which waited 1.1 s at most.

Not tried: a real power cut, and a store that several users share.

### Bugs, worst first

#### 1. A query, verify or backup takes minutes if a large seal ends while it runs
The input is three days from 100 stations, in one-minute spans. The `read` only makes sure that the query has begun before the seal.

```sh
python3 -c "
from datetime import datetime, timedelta
for n in range(4320):
  for s in range(100):
    print(f'S{s},{n},{datetime(2027,1,1) + timedelta(minutes=n):%FT%TZ},1')" > in
tremor init db --span 1m
tremor load db in > /dev/null
time tremor query db | (read -r first; tremor seal db > /dev/null; wc -l)
```

**Right:** a few seconds. The query takes 0.2 s before the seal or after it, and README.md says that commands may run at the same time.

**Seen:** the right count, after 238 s. The time grows with the square of the number of segments sealed. With the default span and 100 stations, it was 8 s for 1,000 segments, 45 s for 2,000 and 168 s for 4,000.

It needs no pipe. In a store that also had 20 million older readings, a `backup` and a `verify` that began late in that seal took 237 s and 232 s. A backup by itself took 6 s.

#### 2. A file whose name only ends like a segment's stops every command, and the head is blamed
The operator sets a damaged file aside before repairing it.

```sh
tremor init db
echo KIL,1,2027-01-05T06:10:00Z,1 | tremor load db
tremor seal db; tremor backup db copy
name=2027-01-05T060000Z.partition
echo junk > db/sealed/$name
mv db/sealed/$name db/sealed/bad-$name
tremor repair db copy
```

**Right:** the partition is repaired, with exit 0, as it is if the file is renamed `$name.bad`. No segment can be named `bad-…`, and NOTES.md says "Files with other names are ignored."

**Seen:** `head is damaged: it doesn't list sealed/bad-2027-01-05T060000Z.partition`, with exit 3, and nothing is repaired. In a sound store, an extra `old-$name` makes load, seal, query, status, verify, backup and repair all exit with 3. `Copy of $name` and `XYZ.partition` are taken for segments too. In COPY, such a file stops backups and repairs.

Moving the file out cures it. But README.md's advice for a damaged head is to let the backup take over, which would give up the readings since that backup.

#### 3. Verify and repair take minutes when many open files are missing
Make and load `db` as in bug 1, without the last line. Then:

```sh
tremor backup db copy
rm -r db/open
time tremor verify db
time tremor repair db copy
```

**Right:** a few seconds. `verify` takes 0.2 s while the files are there. If the same segments are sealed first and `sealed/` is removed, `repair` takes 3 s.

**Seen:** the right answers, after 151 s for `verify` and 155 s for `repair`. With half as many segments, each took about 52 s.

### For the owner to decide
1. **Should a file that the disk can't read count as damaged?** With a read error on one of four open files, as from a bad sector, every `seal` stopped there with 2, so the two later spans were never sealed. `verify` stopped there too, and didn't report that a later file was missing. NOTES.md names this case only for `repair`.
2. **Should a query refuse a second `--station`, or a name that no station can have?** `--station KIL --station UWE` printed only UWE's readings, and `--station KIL,UWE` printed none. Both exited with 0 and no warning.
3. **Is it all right that a command's memory grows with the store's whole history?** After a year of hourly spans from 500 stations, loading one reading or querying one hour took 390 MB and 0.4 s. README.md's figures count only the readings in hand.

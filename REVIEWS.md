# Reviews

## 2027-01-06, at 3941800
Three bugs, each seen more than once on the built program. No kill or full disk lost or doubled a reading.

### What was tried
- The edges of times, numbers, values and spans, odd station names, and a line that's cut short.
- A slow sender over a pipe, a FIFO, a socket and a terminal. Closed and full outputs, and a query piped into a load of the same store.
- Links to a store and to its files, one store inside another, and a FILE or a store that's cut or replaced under a load.
- About 760 random runs of 50 steps, compared with a plain list. They loaded with and without `--ranges`, sealed, queried, backed up, damaged and repaired files, and let the backup take over, with real kills and full-disk errors at system calls.
- Three loads of one backlog at once, beside seals, backups and repairs.
- 21.6 million readings, and 86,400 one-second spans, which took 35 s to load.

### Bugs, worst first

#### 1. A FILE that's overwritten during a load gets a made-up reading stored
The `sleep` stands for a slow link that takes the answers, and the `cp` for the next upload to the same name.

```sh
seq -f 'KIL,%.0f,2027-01-05T06:00:00Z,1' 216000 > in
seq -f 'UWE,%.0f,2027-01-05T09:00:00Z,9' 216000 > next
tremor init db
tremor load db in | (sleep 1; cp next in; cat > answers)
tremor query db --station KWE
```

**Right:** only readings that were sent are stored, since a stored one can never be changed or removed. The load could stop with 2, as it does when FILE is cut short while in use.

**Seen:** the load exits with 0 and no warning, and has stored and acknowledged `KWE,127233,2027-01-05T09:00:00Z,9`, which is in neither file. `verify` says ok. With another pair of files, the made-up reading had the first file's station and number and the second's time and value. So that station was told `stored` for a reading that the store doesn't have. With `mv` in place of `cp`, all is well.

#### 2. A waiting load changes the span of a store that was set up again, and queries then miss a reading
The operator starts a load, sees that the span is wrong, empties the folder and runs `init` again.

```sh
tremor init db --span 1h
(sleep 2; echo UWE,1,2027-01-05T06:20:00Z,2) | tremor load db &
sleep 1; rm -r db/*; tremor init db --span 24h
echo KIL,1,2027-01-05T06:30:00Z,1 | tremor load db; wait
tremor query db --from 2027-01-05T06:00:00Z
```

**Right:** the span stays 24h, since README.md says that it can't be changed, and the query prints KIL's acknowledged reading (rule 6). The waiting load either goes by the new span, or stops with 3 as it does after `rm -r db`.

**Seen:** both loads answer `stored`, and `status` says that the span is 1h. The query prints only UWE's reading, and exits with 0. Without `--from`, it prints 06:30 before 06:20. `verify` and `backup` exit with 3. The waiting load had seen only an empty store, so the case is a narrow one.

#### 3. Resending many stations' backlogs takes minutes
The input is twelve hours from each of 100 stations, one station after another, and it's loaded twice.

```sh
python3 -c "
for s in range(100):
  for n in range(216000):
    print(f'S{s},{n},2027-01-01T{n//18000:02}:{n//300%60:02}:{n%300/5:04.1f}Z,1')" > in
tremor init db
tremor load db in > /dev/null
tremor load db in > /dev/null
```

**Right:** about 10 s for the second load, which is what the same resends take in time order. Loading a file again is the ordinary way to recover when its answers were lost.

**Seen:** the right counts, in a time that grows with the square of the number of stations.

| Stations | First load | Second load |
|-|-|-|
| 25 | 3 s | 8 s |
| 50 | 5 s | 30 s |
| 100 | 11 s | 114 s |

### For the owner to decide
README.md or NOTES.md allows each of these, or comes close to it. Each was reproduced, and could hurt a user.

1. **Should sound files be readable when another is damaged?** If a correction segment is lost and the backup lacks it, no query prints that station's readings from the span's sound partition. If `seals` is lost, no query works at all, and `repair` refuses though the backup has the very same bytes. README.md says to have the stations resend, but they may have cleared what was acknowledged.
2. **Should one unrepaired segment stop all backups?** Loads go on acknowledging readings in other spans, and none of those can be backed up.
3. **May a running load trust checked bytes for a minute?** After a byte of its open file was changed, it answered `stored` and exited with 0, for a reading that no query can print.
4. **Should a load refuse files that have hard links?** After `cp -al db db2`, and a load of one reading into each, db's acknowledged reading was gone. Its query printed db2's in that place, with 0, though `verify` found it. README.md's warning on hand copies doesn't cover this.
5. **Should a query and a load check a file against what the store lists, as `verify` does?** With another store's file swapped in, the query printed a station that was never loaded, with 0, and a load added to that file.
6. **Are the limits on hand copies acceptable?** `repair`, from a backup that a hand copy had updated, changed a value from 1 to 9 and exited with 0. With an older head put back, an acknowledged reading was gone and `verify` said ok.
7. **Should a station's name be refused if it has invisible characters?** A resend with a zero-width space or a byte-order mark after the name is stored as another station's, and a query prints two lines that look the same.

Two other named gaps did no harm. `load db in >> in` adds its answers to FILE, but stores every reading and ends. A gap in the numbers ends a run, which is the safe answer to the open question in NOTES.md.

# Reviews

## 2027-01-07, of 8d788c1

Two bugs, both narrow. Each was seen on the built program.

### 1. A last return that's cut inside its offset is read as another time, and a check is paid twice

With `scan` and the set-up from README.md's first example:

```sh
scan a
"$checkwatch" incoming --returns returns.csv --records records --once --new-records
sleep 2
# A return from half an hour before a passed. Its row still lacks ":30" and the line ending.
returned_at=$(TZ=IST-5:30 date -d '30 minutes ago' +%FT%T%:z)
printf %s "021000021,12345,70,950.00,NSF,${returned_at%:30}" >> returns.csv
scan b
"$checkwatch" incoming --returns returns.csv --records records --once
```

- **Right answer:** b is flagged, as it is with the whole row. No return came between a and b (SPEC.md, and rule 1 in NOTES.md). `2027-01-07T20:27:12+05` isn't an RFC 3339 time, which README.md asks for, so the row should be skipped with a warning.
- **What it did:** b passed, with no warning.

The same cut let one return at `+05:30` allow both a second and a third pass. With `-03:30` cut to `-03`, a copy that came in before the return was `payable`, and `--pay` paid it. The whole row was judged rightly in both cases. It takes an offset that isn't a whole hour, and a payment or a copy within those odd minutes of the return.

### 2. A scan that's sent again while the watch waits for its turn is taken half written, and rejected

With a watch running, hold its turn as a clerk's command does, by `flock records/turn sleep 3 &`, and `scan a`. Two seconds later, write incoming/a again: open it, write the first 20 bytes, and write the rest after three seconds.

- **Right answer:** a waits until it's closed, and then passes, as it does when it's sent again with no turn held. NOTES.md says that a file is taken once it has been unchanged for a second and nobody has it open for writing, and its rule 3 that a new check is never held up.
- **What it did:** it moved a to rejected/ while it was still open, for "no blank line ends the header". The file there ends up whole and good, and the check is never compared.

It also happened with no turn held, with a returns file of a million rows and the second write begun 1.4 s after the first.

### Gaps for the owner to decide

README.md or NOTES.md allows each of these. Each was tried, and could cost money or hold up a good check.

A check can be paid twice, or once too often:
- **A dated return that's in the file twice** allowed a second and a third pass on its day. So did a dated row beside its copy retyped with a time. This is the open question in NOTES.md.
- **A date doesn't tell the order within its day.** A duplicate was flagged, and a return was then keyed for that day. The duplicate became `payable`, `--pay` paid it, and the lawful copy was flagged.
- **Replacing a date by its real time can free the return again.** A copy passed by the date. The row was then corrected to a time later than that pass, and a third copy passed, with only one row ever in the file.
- **A copy "comes in" when it's compared, and not when it lands.** A duplicate that had waited in the incoming folder for two days passed by a return dated today, and the lawful copy was flagged.
- **A last row whose last column is `reason` counts when it's cut.** `NSF`, cut from `NSF fee refund`, passed a copy that the whole row flags.
- **A note with a space before its opening quote isn't quoted.** A line in it that looked like a return passed a copy. The lines around it got warnings.
- **A copy with another amount is a new check.** 950.01 passed after 950.00.
- **A check is forgotten after a window.** A copy passed 180 days and a few seconds after the check was last seen.
- **A flagged image that's moved to passed/ by hand** leaves its return for another copy.
- **Losing the newest journal file along with its batch's folder** isn't noticed, and a copy passed. Losing the file alone stops the command, as it should.

A good check can be held up or missed:
- **Only a file's first header is read.** A file that was cut off before its image passed, and the whole scan was then flagged. Of two scans joined in one file, the second went to passed/ without being compared.
- **A scan in a subfolder, or a link to one, is never compared,** and `--once` exits with 0 and says nothing.
- **Taking a check's first return out of the file** got its lawful third presentment flagged.

The gap for a clock that's a whole window wrong wasn't tried, since the clock here can't be set.

### Tried, with nothing found

- 200 random histories of 45 steps, with dates, times, payments, refusals and a six-day window, against a model written for this review. Days went by through moving the records' dates back.
- Some 50 spellings of times, dates, reasons and the returns file: CR, CR LF, byte-order marks, UTF-16, Latin-1, stray quotes, and the file joined to itself.
- 615 odd file names, each refused by its cell on the open list. A serial number of 3,900 digits, the largest amount, hard links, and odd modification times.
- Replacing the returns file, the incoming folder and the records folder under a watch, directly and through links. Giving the program its own folders and reports as input.
- Killing a busy watch 75 times over 30,000 scans, and killing clerks who raced for one return. No scan was lost, and no check was paid twice.
- 20,000 checks took 3 s with 4 to 20,000 workers, and a million returns took 2 s to read. 20,000 copies of one check in a batch took 11 s, against 2 s for 5,000.

## 2027-01-07, a second review, of 84a51ec

The code is the same, so the two bugs above are still open. This review looked at a moving or wrong clock, a watch that outlives its window, other programs in the same folders, and long histories. It found two more bugs, both narrow, and saw each on the built program. For the clock, a small ptrace helper shifted what the program read from `clock_gettime`.

### 1. After the clock is put back, a check's payments are forgotten while it's still open, and it's paid a fourth time

Use README.md's `scan` and `review`, the default window, and a `--once` run for each scan. The clock is a week fast in the second step, and right in the others.

| The clock, in 2027 | What's done | What it gave |
|-|-|-|
| 02-01 09:00 | `scan a` | passed |
| 02-10 09:00 | `scan b` | flagged |
| 02-04 10:00 | Add an NSF return at `2027-02-03T12:00:00Z`, and `scan c` | passed |
| 02-07 10:00 | Add one at `2027-02-06T12:00:00Z`, and `scan d` | passed |
| 08-05 08:00 | `review --list-open` | b has `payments` 3 and `payable` no |
| 08-08 08:00 | `review --list-open` | b has `payments` **1** and `payable` **yes** |
| 08-08 08:00 | `review --pay flagged/2027-02-10_000002/b --by Ann` | **paid**, with exit 0 |

- **Right answer:** b still has three payments, and `--pay` says "three times". NOTES.md says that a check's whole history counts for as long as any presentment of it is within the window, and b is. Its rule 2 allows no fourth payment, and it trusts the clock only "to well within a window".
- **What it did:** it paid b, with no warning, so passed/ has the check four times.

Putting the clock back by a day was enough for one return to be used twice: a on 02-01, b on 02-06 at 09:00, the first return and c on 02-05 at 10:00, and then `--pay` of b, or a new copy, on 08-05 at 08:00. A watch that had run throughout flagged that copy, and a new run passed it. It takes a check that isn't seen for a whole window after its last pass, and it lasts about as long as the clock was put back.

### 2. A gap in the journal isn't always noticed, and a check is paid twice

With a watch running:

1. Let a and x, which are different checks, pass. Let their copies b and y be flagged, with a return for a that came before b and is keyed late.
2. `--pay` b, and then `--refuse` y.
3. Remove the payment's journal file and its folder in passed/. The files before and after it are still there.
4. Scan c, another copy of a.

- **Right answer:** the watch stops with "the journal has no record of batch N", as `--list-open` does on the same records. NOTES.md says that a missing file within the window is noticed "by a gap after another", and README.md excuses only the loss of the newest.
- **What it did:** c passed on the return that b had used, with no warning.

A new run also misses the gap if the file before it is older than the window. With batch 1 from 190 days ago and batches 2 and 3 from today, removing batch 2's file and folder let a copy of its check pass. Either way it takes the loss of both the file and the folder.

### More gaps for the owner to decide

README.md or NOTES.md allows each of these, or doesn't rule it out. Each was tried.

A check can be paid twice, or the wrong item decided:
- **Losing batch 1's journal file and folder isn't noticed,** even with batch 2 there, and a copy passed. README.md names only the newest.
- **A check that passed while the clock was a year slow** passed again once it was right, as README.md warns. A clock that's only days fast also forgets checks that many days early.
- **Any folder that has a journal/ counts as a history.** One that had only a diary in journal/ was used without `--new-records`, and a letter in its working/ was moved to rejected/.
- **An export with its columns in another order, added to the returns file,** is read by the first header. Only its own header gets a warning. A return for account 70 and serial 12345 passed a copy of account 12345 and serial 70.
- **`--pay` exits with 1 after it has paid, if it can't print.** With `> /dev/full` it said only that the disk was full, so a script could take it for a denial.
- **A file's real path can name another item.** With `x;=1` and `x;'=1` flagged in one batch, refusing the second by its real path closed the first.

A good check can be held up:
- **A ditto mark swallows a return.** Of two rows whose notes were each just `"`, the second didn't count, and there was no warning. The same went for a note of `"torn` above one of `cut 2"`.
- **An inch mark in an unquoted note,** or a row that leaves off its empty last cell, loses that return, with a warning.
- **`--returns` given twice** uses the last file and says nothing, so a lawful copy was flagged.
- **A check and its lawful copy that both wait for one batch,** as after an outage, leave the copy flagged and not payable. So does a return that's timed before a pass which a fast clock dated.
- **A clerk who doesn't read the warnings holds up the watch.** With 1,000 skipped returns, `--list-open 2>&1` into a stalled pipe, as with `less`, kept a new scan waiting until the pipe was read.
- **records/lock has mode 0600, even with umask 002.** So it looks as if only the account that began the history can compare scans. The mode was seen, but no second account was tried.

Cost:
- **Scans that keep being sent again fill the disk, by the square of their number.** 200 scans that were sent 240 times, as by a sync job each minute for four hours, made 1 GB of review.csv and 620 MB of journal. Flagging one more copy that day took 7 s and 3.2 GB of memory.

### Tried, with nothing found

- 96 random histories of 110 steps, against a model written for this review. Each had a live watch with restarts, clerks, dates and times, and a window of 1 to 4 days. The clock crossed midnights, 29 February and whole windows, and in half of them it was also put back by hours.
- 18,000 scans renamed into place while subfolders and links came and went, and the returns file grew every millisecond. None was lost, and each check passed once.
- Scans on which another program held a lease, as a file server does. `nohup` and a hangup. A time zone far from UTC.
- Options in other orders, with `=` and `--`, shortened or repeated, and the largest `--workers`. Returns in the years 0 and 9999, a header of two lines, and mixed line endings.
- With 2 million checks in 17,900 batches, a run took 3 s and 600 MB, and a list 2 s. Refusing 999 copies of one check, one by one, took 132 s in all.

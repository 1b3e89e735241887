# Reviews

## 2027-01-07, of 8d788c1

Two bugs, both narrow. Each was seen on the built program.

### 1. A last return that's cut inside its offset is read as another time, and a check is paid twice

With `scan` and the set-up from README.md's first example:

```sh
scan a
"$checkwatch" incoming --returns returns.csv --records records --once --new-records
sleep 2
# A return from half an hour before a passed. Its row still lacks ":30" and the line ending.
returned_at=$(TZ=IST-5:30 date -d '30 minutes ago' +%FT%T%:z)
printf %s "021000021,12345,70,950.00,NSF,${returned_at%:30}" >> returns.csv
scan b
"$checkwatch" incoming --returns returns.csv --records records --once
```

- **Right answer:** b is flagged, as it is with the whole row. No return came between a and b (SPEC.md, and rule 1 in NOTES.md). `2027-01-07T20:27:12+05` isn't an RFC 3339 time, which README.md asks for, so the row should be skipped with a warning.
- **What it did:** b passed, with no warning.

The same cut let one return at `+05:30` allow both a second and a third pass. With `-03:30` cut to `-03`, a copy that came in before the return was `payable`, and `--pay` paid it. The whole row was judged rightly in both cases. It takes an offset that isn't a whole hour, and a payment or a copy within those odd minutes of the return.

### 2. A scan that's sent again while the watch waits for its turn is taken half written, and rejected

With a watch running, hold its turn as a clerk's command does, by `flock records/turn sleep 3 &`, and `scan a`. Two seconds later, write incoming/a again: open it, write the first 20 bytes, and write the rest after three seconds.

- **Right answer:** a waits until it's closed, and then passes, as it does when it's sent again with no turn held. NOTES.md says that a file is taken once it has been unchanged for a second and nobody has it open for writing, and its rule 3 that a new check is never held up.
- **What it did:** it moved a to rejected/ while it was still open, for "no blank line ends the header". The file there ends up whole and good, and the check is never compared.

It also happened with no turn held, with a returns file of a million rows and the second write begun 1.4 s after the first.

### Gaps for the owner to decide

README.md or NOTES.md allows each of these. Each was tried, and could cost money or hold up a good check.

A check can be paid twice, or once too often:
- **A dated return that's in the file twice** allowed a second and a third pass on its day. So did a dated row beside its copy retyped with a time. This is the open question in NOTES.md.
- **A date doesn't tell the order within its day.** A duplicate was flagged, and a return was then keyed for that day. The duplicate became `payable`, `--pay` paid it, and the lawful copy was flagged.
- **Replacing a date by its real time can free the return again.** A copy passed by the date. The row was then corrected to a time later than that pass, and a third copy passed, with only one row ever in the file.
- **A copy "comes in" when it's compared, and not when it lands.** A duplicate that had waited in the incoming folder for two days passed by a return dated today, and the lawful copy was flagged.
- **A last row whose last column is `reason` counts when it's cut.** `NSF`, cut from `NSF fee refund`, passed a copy that the whole row flags.
- **A note with a space before its opening quote isn't quoted.** A line in it that looked like a return passed a copy. The lines around it got warnings.
- **A copy with another amount is a new check.** 950.01 passed after 950.00.
- **A check is forgotten after a window.** A copy passed 180 days and a few seconds after the check was last seen.
- **A flagged image that's moved to passed/ by hand** leaves its return for another copy.
- **Losing the newest journal file along with its batch's folder** isn't noticed, and a copy passed. Losing the file alone stops the command, as it should.

A good check can be held up or missed:
- **Only a file's first header is read.** A file that was cut off before its image passed, and the whole scan was then flagged. Of two scans joined in one file, the second went to passed/ without being compared.
- **A scan in a subfolder, or a link to one, is never compared,** and `--once` exits with 0 and says nothing.
- **Taking a check's first return out of the file** got its lawful third presentment flagged.

The gap for a clock that's a whole window wrong wasn't tried, since the clock here can't be set.

### Tried, with nothing found

- 200 random histories of 45 steps, with dates, times, payments, refusals and a six-day window, against a model written for this review. Days went by through moving the records' dates back.
- Some 50 spellings of times, dates, reasons and the returns file: CR, CR LF, byte-order marks, UTF-16, Latin-1, stray quotes, and the file joined to itself.
- 615 odd file names, each refused by its cell on the open list. A serial number of 3,900 digits, the largest amount, hard links, and odd modification times.
- Replacing the returns file, the incoming folder and the records folder under a watch, directly and through links. Giving the program its own folders and reports as input.
- Killing a busy watch 75 times over 30,000 scans, and killing clerks who raced for one return. No scan was lost, and no check was paid twice.
- 20,000 checks took 3 s with 4 to 20,000 workers, and a million returns took 2 s to read. 20,000 copies of one check in a batch took 11 s, against 2 s for 5,000.

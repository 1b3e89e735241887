# Notes

## Rules that must always hold
1. No check is paid twice, unless it was returned for insufficient funds in between. One return allows one more payment, however many rows give it, and a date alone allows none before its day has begun.
2. No check is paid more than three times. While it's within the window, all of its payments count, even if the clock was put back.
3. The watch, `--list-open` and `--pay` go by the same rule. Passes and clerks' payments count alike, a refusal changes no later verdict, and there's no override.
4. A check that's new, or that lawfully comes back, is never held up.
5. A check whose routing number fails its check digit is rejected, and never compared.
6. Two workers, two runs, or a run and a clerk never both pay the same check.
7. Every scan gets one verdict, whatever else is in working/, and a crash neither loses a file nor forgets a payment.
8. Every flagged check is on the review list, with the earlier presentments that it matches.
9. No check is compared against a new, empty history unless the clerk asked for one.
10. Text inside a quoted cell is never taken for a return, wherever the returns file is cut short.
11. A flagged item is decided at most once, and a paid one is handed over for payment exactly once, through any crash or race. Once a decision has exited with 0, every later batch knows of it.

## Other rules

### Scans
- A header has to end within 4,096 bytes. Its lines may be in any order and any case, and unknown ones are ignored. The image itself is never looked at.
- An account and a serial number are digits, in which spaces, dashes and leading zeros are ignored. An amount has digits on both sides of its point, and is at most 2^63 - 1 cents. A part of a cent is refused, and never rounded.
- A file with a missing, repeated or unreadable field is rejected, and so is one that the program may not read.
- A file is ready once it has been unchanged for a second and, where the system can tell, nobody has it open for writing. One that's changed or opened after that, and before its move, has to settle again.
- A batch is the files that are ready together at one look at the incoming folder. That's also listed every 30 seconds, for a network share that reports no changes.
- Of two copies in one batch, the first presentment is the file that was modified earlier, or in a tie, the one whose name sorts first.
- Names that begin with a dot or end in `~`, `.tmp` or `.part` are temporary. They're left alone and aren't counted, in the incoming folder and in working/, and so are folders, links and pipes.
- If something in working/ has a scan's name, the scan is sorted and reported as `renamed1_NAME`, or with the first number that's free. NAME is at most the last 220 bytes of its own.

### Returns
- A copy has to have come in after its check's last payment, even where the return has only a date. A date's day has to have begun by the machine's clock, even for an item that came in before the clock was put back.
- If only a date could have allowed a check's second payment, no row of that day allows a third, even if several have later times.
- A cell is quoted only if a quote is its very first character. It runs to its closing quote, across line breaks, with `""` for a quote inside it. One that's open at a line ending has to close just before a comma or the end of its row, or the whole file can't be read.
- Any other row that can't be read is skipped with a warning. Both kinds of message give the line on which the row begins.
- If the whole file can't be read, no form of the command starts, and a watch that's running leaves new files waiting until it can.
- A last row could be half of another if it ends in an account, a serial number or an amount, or without quotes, in a reason, a date alone or an offset of hours alone such as `+05`. Any other last row counts without its line ending.

### The records
- A check's whole history counts for as long as any presentment of it, even a flagged one, or any clerk's payment of it is within the window. Once it's forgotten, the review list no longer shows those presentments. If it has then passed as new, its older flagged items aren't open, even if the window is made longer.
- A journal file in the window that can't be read, holds another batch or is known only by its folder stops the command, though a running watch doesn't need a file that it has already read. The folders also keep an archived batch's number from being used again.
- If the batch just before the window's first, or a later one, has neither file nor folder, any command stops with "the journal has no record of batch N", for the lowest such batch.
- When a batch stops the command before it's saved, its scans wait in working/ for the next run.
- A run that's refused for having or lacking `--new-records` moves no scan and creates nothing. With that option, a history is begun even if no files are waiting, and a lost journal file still stops the command.
- A second run on the same records is refused while the first is using them.
- The incoming folder can't hold the returns file or the records folder, or be inside the records folder.
- Moving or replacing the records folder, or removing its working/ or journal/, stops a command that's using it, at its next batch.
- Dates and times in the records are in UTC. The review list puts a `'` before a number that a spreadsheet would change, and shows a decided item as `paid by clerk` or `refused by clerk`.

### Decisions and turns
- A decision takes the next batch number, which also names its folder in passed/ or refused/. So the numbers in batches.csv skip one for each decision.
- A decision is never dated before the last time that its check was seen or paid, even if the clock has been put back. Otherwise a payment might not use up its return.
- ITEM may have the `'` marks that the review list adds. A paid item is also known by its new path in passed/.
- `--pay` and `--refuse` need `--by`, and may have `--note`, which go with no other form. Either one given twice is two forms at once. The clerk's three forms ignore `--workers`.
- Those forms first complete any batch or decision that was saved and then interrupted. A watch that's running completes one before its next batch.
- There's no limit on the wait for a turn. A signal ends that wait with nothing changed, and gives a batch or a decision that has begun 30 seconds to finish.
- An image is gone if its path in flagged/ isn't a plain file. `payable` doesn't look at the image. One that's removed after its payment was saved is taken to have been handed over.

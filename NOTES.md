# Notes

## Rules that must always hold
1. No check is paid twice, unless it was returned for insufficient funds in between. One return allows one more payment, however many rows give it. A pass and a clerk's payment both count, and there's no override.
2. No check is paid more than three times, counting passes and clerks' payments together.
3. A check that's new, or that lawfully comes back, is never held up.
4. A check whose routing number fails its check digit is rejected, and never compared.
5. Two workers, two runs, or a run and a clerk never both pay the same check.
6. Every scan gets one verdict, whatever else is in working/, and a crash neither loses a file nor forgets a payment.
7. Every flagged check is on the review list, with the earlier presentments that it matches.
8. No check is compared against a new, empty history unless the clerk asked for one.
9. Text inside a quoted cell is never taken for a return, wherever the returns file is cut short.
10. A flagged item is decided at most once, and a paid one is handed over for payment exactly once, through any crash or race.
11. Once a decision has exited with 0, every later batch knows of it. A refusal changes no later verdict.
12. A return with only a date never counts before its day has begun.
13. The watch, `--list-open` and `--pay` judge a return by the same rule.
14. While a check is within the window, all of its payments count, even if the clock was put back.

## Other rules
- An image file is one check: a few lines of text with its four fields, a blank line, and then the image.
- The amount is part of the key. So a check that comes back with an altered or misread amount is a new item, and passes.
- A check's whole history counts for as long as any presentment of it, even a flagged one, or any clerk's payment of it is within the window. After a whole window with none, it's forgotten, and the review list no longer shows those presentments.
- The reasons `NSF`, `insufficient funds` and `R01` count, in any case. No other code does.
- A return comes at the time that its row gives, and a check passes at the time that its batch is compared. So a return from before this program first saw the check allows nothing.
- A return with only a date may have come at any time on that day, in UTC. So it can follow a payment made on that day or earlier, and allow a copy that came in on that day or later. The copy still has to have come in after the check's last payment, and so not in the same batch.
- A date is the same return as every insufficient-funds row of its day. So if only that date could have allowed a check's second payment, no row of that day allows a third, even if several have later times.
- A date's day has to have begun by the machine's clock, even for an item that came in before the clock was put back.
- Two returns after one pass allow one more pass, not two, unless they're on different days and one has only a date, and so could have followed the second pass.
- The returns file is added to, and a return counts only while it's in the file.
- A batch is the files that are ready together at one look at the incoming folder.
- The machine's clock is trusted to be right to well within a window.
- A records folder that has a history is trusted. There's no checksum, and no count of batches is kept elsewhere.
- Spaces, dashes and leading zeros in an account or a serial number are ignored. Both are required, and are otherwise digits.
- An amount has digits on both sides of its point. A part of a cent is refused, and never rounded.
- A header has to end within 4,096 bytes. Its lines may be in any order and any case, and unknown ones are ignored. The image itself is never looked at.
- A file with a missing, repeated or unreadable field is rejected, and so is one that the program may not read.
- A file is taken once it has been unchanged for a second and, where the system can tell, nobody has it open for writing. One that's changed or opened after that, and before its move, is left out of the batch and has to settle again. A scanner that may stall for longer should write under a temporary name, and then rename the file.
- Names that begin with a dot or end in `~`, `.tmp` or `.part` are temporary. They're left in the incoming folder, and so are folders, links and pipes. All of those are also left alone in working/, and aren't counted.
- If something in working/ has a scan's name, the scan is sorted and reported as `renamed1_NAME`, or with the first number that's free. NAME is at most the last 220 bytes of its own.
- The folder is also listed every 30 seconds, for a network share that reports no changes.
- Of two copies in one batch, the first presentment is the file that was modified earlier, or in a tie, the one whose name sorts first.
- A return has to be later than the check's last pass or clerk's payment, and counts only once its time has come.
- Each row of the returns file gives one return, and extra columns are ignored. A quoted cell runs to its closing quote, across line breaks, with `""` for a quote inside it. A cell is quoted only if a quote is its very first character, with no space before it.
- A quoted cell that's open at a line ending has to close later, just before a comma or the end of its row. Otherwise the whole file can't be read, and the message gives the line on which that row begins.
- Any other row that can't be read is skipped, with a warning that gives the line on which it begins. If the whole file can't be read, the command won't start, and one that's already watching leaves new files waiting until it can.
- If the returns file's last column is the account, the serial number or the amount, its last row is skipped until it has a line ending, since half of it could name another check. So is a last row that ends, with no quotes, in any `reason`, or in a `returned_at` that's a date alone or has an offset of hours alone, since that could be half of another. Any other last row counts without one.
- A batch that wouldn't give each of its files exactly one verdict stops the command, and its files wait in the records folder's working/ for the next run.
- The window's first batch is the lowest-numbered one that's dated within the window, and every later batch is in the window too.
- A journal file in the window that can't be read, holds another batch or is missing stops the command. Restore it from a backup, or from the archive if the window has been made longer. A missing one is noticed by its batch's folder in passed/, flagged/, rejected/ or refused/, though a running watch doesn't need a file that it has already read. Those folders also keep an archived batch's number from being used again. So whatever pays the checks should leave them, even when they're empty.
- Any command stops if the batch just before the window's first, or a later one, has neither file nor folder. It names the lowest such batch, and scans that a watch had taken wait in working/ for the next run.
- A run that's refused for having or lacking `--new-records` moves no scan and creates nothing. With that option, a history is begun even if no files are waiting, and a lost journal file still stops the command.
- The incoming folder can't hold the returns file or the records folder, or be inside the records folder.
- Moving or replacing the records folder, or removing its working/ or journal/, stops a command that's using it, at its next batch.
- A signal gives the current batch 30 seconds to finish.
- A power cut can undo a move to passed/, which the next run then repeats, to the same path. So whatever pays the checks should pay each path once.
- Dates and times in the records are in UTC. The review list puts a `'` before a number that a spreadsheet would change.
- A decision takes the next batch number, and has its own journal file. So the numbers in batches.csv skip one for each decision. A payment's folder in passed/ has that number, and a refusal leaves an empty folder with it in refused/.
- A decision is never dated before the last time that its check was seen or paid, even if the clock has been put back. Otherwise a payment might not use up its return.
- Once a check has been forgotten and has passed as new, its older flagged items aren't open, even if the window is then made longer.
- ITEM may have the `'` marks that the review list adds. A paid item is also known by its new path in passed/.
- `--pay` or `--refuse` given twice is two forms at once. `--by` and `--note` go only with those two, and the three forms ignore `--workers`.
- All three forms need a returns file that can be read, and first complete any batch or decision that was saved and then interrupted. A watch that's running completes one before its next batch.
- There's no limit on the wait for a turn. A signal ends the wait with nothing decided, and gives a decision that has begun 30 seconds to finish.
- An image is gone if its path in flagged/ isn't a plain file. `payable` doesn't look at the image. One that's removed after its payment was saved is taken to have been handed over.

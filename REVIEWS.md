# Reviews
Bugs 1 to 3 have since been fixed, and so have the cases of the large wrong catalog and the forgotten writer. The owner has decided that the other cases stay as they are.

## 2027-01-08, at 56cf012
I found two bugs, both in what follows a mishap in the store. `upload` below is the function in README.md's "Try it".

### Bugs
**1. A restored catalog reuses the number of a list that was archived, with no warning.**

```sh
upload 09 A,김,5000
cp store/state/mart/catalog backup
upload 10 A,김,5000 B,쌀,30000                   # list 2 adds B, and the portal applies it
mkdir archive && mv store/lists/mart/* archive
cp backup store/state/mart/catalog
upload 11 A,김,4000
upload 12 A,김,4000
upload 13 A,김,4000 C,배,9000
```

- *Right:* the uploads from 11:00 on fail until the store is repaired, as they do if nothing was archived. NOTES.md lets an operator archive lists, and says that uploads fail if the next list's number is already published. Rules 1 and 6 depend on that.
- *Seen:* all three exit with 0, and the first publishes another list 2, which changes A to 4,000. A portal that has applied list 2 skips it. The lists that it does read replay without an error to A at 5,000, B and C, while the catalog has A at 4,000 and C. So the portal keeps a wrong price, and a product that no list will remove.
- It also happens while a later list is still in the folder. With lists 1 and 2 archived and list 3 in place, a catalog restored from after list 1 published a new list 2, and a deleted catalog led to new lists 1 and 2.

**2. A new hold is never logged if its upload is interrupted as the list is published.**

Add `--hold-from 1` to `once`, and upload `09 A,김,5000 B,쌀,30000`, then `10 B,쌀,30000`, and then `11 B,쌀,31000`. Run that last `once` under `strace -f -e inject=renameat:error=ENOSPC:when=3`, or with `signal=KILL` in place of the error, and then run it again normally.

- *Right:* one of the two runs logs `new hold 2026-12-01T02:00:00.000Z`. NOTES.md says that a hold is logged whenever an upload puts products into it, and that line is what calls the operator.
- *Seen:* the hold is made and list 2 is published, but neither run logs the hold or prints a report line. The second prints nothing and exits with 0. A running `watch` did the same when it retried after the full disk. The hold shows only if someone asks for it, or as `1 held` in later report lines.

### For the owner to decide
Each of these follows the written rules, but could hurt a user. I saw them all.
- **The long closing line doesn't catch every mix of two exports.** If the old file had no closing line, an overwrite that breaks off leaves a feed that's merely not whole, and its rows are used. A cut after the 3 of `30000`, over `12900`, published 32,900 won, which neither export gave. Should a feed with no closing line change prices?
- **The short closing line lets one export confirm itself,** as README.md warns. Writing just the next opening line over such a file removed a product that the new export listed. Should that form still confirm?
- **A collapsed price goes straight through if its product counts as new,** with no doubt and no hold. A 10,000-won product was added at 1 won when it came back after selling out, when it got a new code while the old one was sold out, and when two lookalikes were renumbered together.
- **A price can collapse in steps.** Three feeds with the same export time, and no closing line, took 10,000 won to 5,000, 2,500 and 1,250.
- **An absurd rise is published at once, and its correction waits.** A barcode in the price cell took 10,000 won to 8,801,043,014,809, and that price outlasted the next, correct export.
- **Approval can publish a price that the merchant has withdrawn.** A at 10,000 was held as Z at 100. A later feed with no closing line gave Z at 10,000, or as sold out, and `approve` still published Z at 100.
- **Sold-out products can stay on the portal indefinitely** (NOTES.md's open questions). A stray tab in one other row keeps every export from being whole, so none is removed. A guarded one waits for an operator.
- **A wrong folder or a lost last list looks fine.** `holds inbox` and `replay store/lists` print an empty table, and `replay` prints the older catalog if the newest list is gone. All exit with 0.
- **`watch` takes up to a minute to notice that its inbox was removed.** Until it exits, it ignores a new folder of that name.

### What else I tried, and found right
- 8,000 generated uploads and 519 approvals, against a separate model of NOTES.md. They had sold-out, bad and disagreeing rows, renumberings, cut and resent feeds, CR LF, byte-order marks, changing options and prices at each rule's edge. `catalog`, `doubts` and `replay` always agreed with it.
- A kill or an I/O error at the syncs and renames of an upload and an approval (84 runs), each followed by `once` and two `approve`s at the same time. The lists always added up to the catalog.
- Times with nanoseconds, a leap second and the years 0 and 9999; the largest price; codes of nearly 1 MiB; and merchants' names in EUC-KR, with control characters or of 251 bytes.
- A feed overwritten or replaced while in use, a linked inbox and store, a store inside its inbox, a list given as a feed, and a catalog cut short.
- Two million lookalikes, and two million rows of one code, with `--memory 1`: at most 12 seconds and about 10 MB an upload. A running `watch` took all of 10,000 merchants' files that were written at once.

## 2027-01-08, at e9e59cf
This second review looked where the first didn't, and found one small bug. The code is the same, so the two bugs above are still open. Nothing that I tried made the lists and the catalog disagree.

### Bug
**3. After one failed write to its output, `watch` never prints another report line, and doesn't say so.** Here the log reaches a size limit, and is then emptied, as a rotation would do. A single ENOSPC, injected by `strace`, did the same.

```sh
send() {
  printf '#feed\t2026-12-01T%s:00:00Z\ncode\tname\tprice\nA\t김\t%s\n#end\t1\n' "$@" > inbox/mart.tsv
  sleep 1
}
mkdir inbox && head -c 102400 /dev/zero > out
(ulimit -f 100; exec timeout 5 "$pricewatch" watch inbox store --settle 100ms >> out 2> err) &
send 09 5000    # its report line doesn't fit
: > out         # and now there's room
send 10 5100
send 11 5200
wait; cat out err; ls store/lists/mart
```

- *Right:* `out` has the report lines of lists 2 and 3, or at least `err` says that they're being dropped. NOTES.md has `watch` outlast a full disk, and those lines are how an operator sees that uploads are taken, and how many products are in doubt or held.
- *Seen:* all three lists are published, but `out` and `err` are both empty. They were still empty after the next scan, another merchant's upload and a SIGTERM. Standard error does recover from such a failure, and `once` reports it, though with the undocumented exit code 101.

### For the owner to decide
None of these breaks a written rule, but each could hurt a user. I saw them all.
- **A wrong catalog that's large enough gets around the hold.** A shop of 1,000 products was twice sent a feed of 4,000 others. The first export added those, so the second removed all 1,000 real products with no hold, as just 20%. When the feed was mended, it was the removal of the 4,000 wrong ones that was held. Should products that were just added count toward `--max-loss`?
- **A broken overwrite can invent a price even if both exports have the long closing line.** If the new export is longer and breaks off inside the old closing line, what's left of that line ends the cut row. A cut just after `30000`, followed by the last `00` of `+09:00`, published 3,000,000 won.
- **A cut feed can publish a price that the whole one rejects.** An export gave a 5,000-won product at both 3,000 and 5,000. A transfer cut between those rows published 3,000, which stayed through the whole export and the next.
- **A forgotten writer stops a merchant in silence.** While one process kept the file open for writing, `watch` took none of three whole exports that were written over it, and logged nothing.
- **A header that lacks `link` empties the links at once,** with no doubt or hold, even in a feed with no closing line.
- **Guarded products can drop out of sight.** After an export that priced the held products at 0, `holds` and `doubts` were both empty, while the products stayed on the portal.
- **A quote in a name can mislead the portal.** README.md says that feeds have no quoting, but not that lists have none. With the name `"특가 김`, Python's `csv` reader took three additions for one.
- **A merchant's folder in the store can't be a symbolic link to somewhere else.** With STORE/lists/MERCHANT or STORE/state/MERCHANT linked, or STORE/lists linked to another disk, uploads fail with "access is denied" and advice to edit package.stet. So does `replay`, for an archived list that's linked back in.
- **If STORE/scratch is removed under a running `watch`,** it isn't made again, so an upload that needs the disk fails at each retry.

### What else I tried, and found right
- Stores with doubts in them, written by four earlier versions (3737132, ffb4203, 2c3477e and 43e6df9). Each opened, and its doubts were confirmed, one by a sold-out row.
- 1,955 runs with an I/O error or a kill at the calls that the first review left out, such as opens, reads, writes, stats and locks, with sorts on disk. They covered a first upload, one that makes a hold, `approve`, `replay`, `holds` and `doubts`. None exited with 0 and a wrong answer, and a second run always gave the right catalog, doubts and lists.
- A million products renumbered with a drop, held and approved, in under 4 seconds a step. The same with codes that are prefixes of each other, or share 500 KB. `replay` took 2 seconds for three years of hourly lists.
- 12,000 uploads to one `watch`, which stayed at about 3 MB and 13 open files. 3,000 new holds logged to a reader that stalled for 30 seconds, with no line lost.
- Subfolders that come and go, SIGSTOP, a writer racing the check for open files, file times from 1901 to 2446, extreme options, and merchants named `-`, `--only`, `catalog` or `../state/mart`, which is refused.

I didn't try real power cuts, network mounts or a user other than root.

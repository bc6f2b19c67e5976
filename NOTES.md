# Notes

## Open questions about the spec
None.

## Rules that must always hold
1. Replaying a merchant's lists in order gives exactly its accepted catalog, down to the won.
2. The order of a feed's rows makes no difference.
3. No product is removed, and no price collapses, on the word of one upload, however often it's read. A price collapses only if an earlier export gave that price or one that it's near.
4. A feed that's missing its closing line removes nothing.
5. A product takes over another's code only if nothing else that vanished or appeared has the same details, and that's no way around rule 3.
6. The portal gets every list once, whole and in order, and a list never changes, even after a crash. Archiving lists, and losing or restoring a catalog, never gets a list's number reused.
7. A file whose opening and closing lines give different moments changes nothing: no product, no doubt and no list.
8. A line whose first cell is `#end` never adds or changes a product.
9. A sold-out row never adds a product, or changes its code, price, details or link.
10. Losses that are too many by either count are held, and removals by sold-out rows never count toward that.
11. Every hold that's saved is logged.
12. No upload removes a guarded product or collapses its price.
13. An approval changes only products in the hold that it names. It happens wholly or not at all, even if it's killed or meets an upload.

## Other rules
These are the ones that SPEC.md and README.md don't give.

### Reading a feed
- Empty lines, CR LF and a byte-order mark are allowed. A last row with no line ending isn't used, since it may have been cut in its price.
- A row is bad if it has a bad price, no name, an ASCII control character or text that isn't UTF-8. If its code is readable, it keeps its accepted product as it is, and ends any doubt about it. It adds no product.
- A row is only sold out if it's otherwise good, and then it draws no warning.
- Identical rows count once. Rows of one code that disagree count as one bad row, even if all are sold out and only their details or links differ.
- Outside a line's first cell, `#end` is ordinary text, even as a code.
- The closing line's time is its third cell, and is compared to the microsecond. Rule 7 holds even if the count is unreadable or more cells follow, and if a cut left a valid time in another zone, as `+05` of `+05:30`.
- An upload is refused if it lacks its opening line or header, has an unknown, repeated or missing column, has a line over 1 MiB, or isn't a regular file.
- It's also refused if it was exported before the last accepted one, or claims to be from more than an hour ahead of our clock. The same export may be sent again.

### Doubts
- Any rise is accepted at once, and a new product's price is never doubted.
- The 10% that makes a price near isn't rounded. A near price confirms a drop under a new code too.
- While a drop is in doubt, the rest of its row waits too, including a new code. A near price in a feed that can't confirm leaves the doubt with its first price and time. Any other extreme price starts a new doubt, and one that isn't extreme ends it.
- A sold-out row's doubt replaces any doubt about a drop, even if the feed isn't whole. A price ends it, as it ends any doubt that a product is missing.
- A doubt lasts through a feed that isn't whole and doesn't list the product.

### Renumbering
- Details are compared byte for byte.
- A code that's in both catalogs is the same product, even if all its details changed. So no product is renumbered to a code that's in use, and if two products swap codes, each code changes its details.
- A lookalike that kept its code doesn't stop a pair. A new code whose row is bad does, unless its details can't be read or its rows disagree about them.

### Holds and approvals
- Both counts include held products, and the second may be 0. An approval changes no count that's already taken.
- A guarded product's price is judged by the `--max-drop` that the upload is read with.
- A held product stays in its hold until an upload ends or replaces its doubt. Its next confirmed loss is then held under the confirming export's time, whatever the options.
- A hold is logged whenever an upload puts products into it. An export that's sent again with other rows may add to its own hold, and its losses are counted afresh.
- A hold that couldn't be logged is logged at `watch`'s next scan or by the next `watch` or `once`, even if it has ended by then. The line is repeated until the store can record it. Holds from before the store kept that record count as logged.
- An approval's list bears the last accepted export's time, and which exports count as older or later doesn't change.
- A merchant's uploads and approvals take turns. While an upload waits for an approval, other merchants' uploads go on, and `once` doesn't exit.
- The list of a killed approval is also published by that merchant's next `approve`, even one with nothing to carry out.
- `holds` exits with 2 if the store doesn't exist. It shows no row of a catalog that's damaged anywhere, and shows a control character in a merchant's name as U+FFFD.

### The inbox and the output
- Names that begin with a dot or don't end in .tsv are ignored, and so is all that's in a subfolder. Nothing in the inbox is changed, and deleting a merchant's file removes no products.
- Uploads are taken one at a time, so a large one delays the others. One that's replaced before its turn is skipped.
- `watch` doesn't read a refused file again until it changes. After a failure of its own, such as a full disk, it tries again every minute. That goes for a list that was accepted but not published, even if the merchant's file is gone.
- Only one `watch` or `once` may use a store at a time. `watch` exits if its inbox is removed or moved.
- A closed pipe is treated like any other output that a report line can't be printed to. For `once`, that exit code of 2 outranks a refusal's 1. If part of a line did fit, that part stays, and the next line follows it directly.

### The store
- If a merchant's catalog or the record of its last number is damaged, its uploads and approvals fail until someone repairs the store.
- The "already published" message names the list after the catalog's, and comes before any refusal of the feed.
- A list counts as published once its number is recorded, even if a kill keeps it from the portal until the next run.
- pricewatch never deletes a list, and `replay` needs all of them. Uploads go on after a list is lost, but a portal that hadn't read it can't catch up.

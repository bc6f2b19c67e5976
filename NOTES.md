# Notes

## Open questions about the spec
None.

## Rules that must always hold
1. Replaying my change lists in order gives exactly my accepted catalog, down to the won.
2. The order of my rows makes no difference.
3. No product of mine is removed, and no price of mine collapses, on the word of one upload, however often it's read.
4. A feed that's missing its closing line removes nothing.
5. A product takes over another's code only if nothing else that vanished or appeared has the same details, and that's no way around rule 3.
6. The portal gets every list once, whole and in order, and a list never changes, even after a crash.
7. No price of mine collapses unless an earlier export gave that price or one that it's near.
8. A file whose opening and closing lines give different moments changes nothing: no product, no doubt and no list.
9. A line whose first cell is `#end` never adds or changes a product.
10. No upload removes a guarded product or collapses its price.
11. Approval changes only products in the hold that I named.
12. An approval happens wholly or not at all, even if it's killed or meets an upload.
13. A sold-out row never adds a product, or changes its code, price, details or link.
14. Removals by sold-out rows never count toward the limits for a hold.
15. Archiving my lists, and losing or restoring my catalog, never gets a list's number reused.
16. Losses that are too many by either count are held.
17. Every hold that's saved is logged.

## Other rules
- A feed has the format that README.md defines, in UTF-8. A merchant who exports EUC-KR has to convert it first.
- Only a later export confirms anything, by the time in its opening line. A retried transfer, a `touch` or a restored backup doesn't.
- A drop is extreme if it's more than 50% of the accepted price, unless the operator sets another figure. Any rise is accepted at once.
- A price is *near* a doubted price if it differs from it, up or down, by at most 10% of the doubted price, with no rounding, and isn't itself an extreme drop from it. A later whole export with a near price confirms the drop, and its own row and price are accepted, under a new code too, unless the drop is held.
- While a drop is in doubt, a near price in a feed that can't confirm leaves the doubt with its first price and time. Any other extreme price starts a new doubt, and a plausible one ends it.
- While a drop is in doubt, the rest of its row waits too, including a new code.
- A row is *sold out* if its price cell is exactly `품절` and it's otherwise good. It isn't a bad row, and draws no warning. If its code isn't in the catalog, it does nothing.
- A sold-out row leaves its product as it is, and puts it in doubt as missing, in place of any doubt about a drop, even if the feed isn't whole. That doubt is like any other: a price or a bad row ends it, and a later whole export that lacks the product confirms it, as a loss.
- A sold-out row in a whole feed removes a product that has been in doubt as missing since an earlier export, even if the upload's losses are held. If the product is guarded, the removal is held as its loss would be.
- An upload's *losses* are the removals and extreme drops that it confirms, apart from those of guarded products and removals by sold-out rows. If they're at least `--hold-from`, and more than `--max-loss` percent of either *count*, all of them are *held* under its export's time. Those products stay as they are, and in doubt, and the rest of the upload goes through.
- The first count is of the products accepted just before the upload. The second is of those accepted just after the last but one of the earlier whole exports, if that's known, and may be 0. Both include held products. A resent export counts once, by its last whole sending, and an approval changes no count that's already taken.
- A held product is *guarded* until one of its rows is accepted or its loss is approved. A plausible price is still accepted, by the `--max-drop` that the upload is read with.
- An upload that confirms a held product's doubt, or leaves it as it was, keeps the product in its hold. One that ends or replaces the doubt takes it out, still guarded. Its next confirmed loss is then held under the confirming export's time, whatever the options.
- A hold is logged whenever an upload puts products into it. An export that's sent again with other rows may add to its own hold, and its losses are counted afresh.
- If an upload is interrupted or the log can't be written, its hold is logged at `watch`'s next scan or by the next `watch` or `once`, even if it has ended by then. The line is repeated until the store can record it. Holds from before the store kept that record count as logged.
- Approval removes a hold's missing products, and gives each drop its row from the last whole feed. A drop whose new code is in the catalog by then stays held. If that leaves nothing to carry out, `approve` exits with 2.
- An approval's list bears the last accepted export's time. It changes no other doubt, nor which exports count as older or later.
- A merchant's uploads and approvals take turns. While an upload waits for an approval, other merchants' uploads go on, and `once` doesn't exit.
- If `approve` is killed after it has saved the catalog, its list is published by a running `watch` at its next scan, a minute later at most, or else by the next `watch`, `once` or `approve` of that merchant, even one with nothing to carry out.
- `holds` exits with 2 if the store doesn't exist. It shows no row of a catalog that's damaged anywhere, and shows a control character in a merchant's name as U+FFFD.
- A new product's price is never doubted, since there's nothing to compare it with.
- A feed that isn't whole can add and change products by its whole rows. But it removes nothing, renumbers nothing and confirms nothing, and adds no lookalike of a product that it lacks.
- A doubt lasts through a feed that isn't whole and doesn't list the product.
- Details are compared byte for byte. A code that's in both catalogs is the same product, even if all its details changed.
- For a pair, details have to be unique among the codes that vanished and among those that are new. A lookalike that kept its code doesn't stop a pair. A new code whose row is bad does, unless its details can't be read or its rows disagree about them. A sold-out code has neither vanished nor appeared, so it makes no pair, stops none and keeps no lookalike waiting.
- A product can't be renumbered to a code that's in use. If two products swap codes, each code changes its details.
- A row with a readable code but a bad price (0 included), no name, an ASCII control character or text that isn't UTF-8 keeps its accepted product as it is, and ends any doubt about it. It adds no product.
- Identical rows count once. Rows of one code that disagree count as one bad row, even if all are sold out and only their details or links differ.
- Any line after the header whose first cell is exactly `#end` is the closing line, whichever column comes first. In any other cell, `#end` is ordinary text, even as a code, and a store that has that code treats it like any other.
- A file is refused as a mix of two exports if its closing line's third cell gives another moment than its opening line, to the microsecond. By rule 8, that goes even if the count is unreadable or more cells follow, and if a cut left a valid time in another zone, as `+05` of `+05:30`.
- Otherwise, a feed isn't whole if its closing line has neither form, as when it's cut in its time, or has the wrong count, or if a row has no readable code or the wrong number of cells.
- A last row with no line ending isn't used, since it may have been cut in its price. Empty lines, CR LF and a byte-order mark are allowed.
- An upload is refused if it lacks its opening line or header, has an unknown, repeated or missing column, goes on after its closing line, has a line over 1 MiB, or isn't a regular file.
- It's also refused if it was exported before the last accepted one, or claims to be from more than an hour ahead of our clock. The same export may be sent again.
- `watch` doesn't read a refused file again until it changes. After a failure of its own, such as a full disk, it tries again every minute. That goes for a list that was accepted but not published, even if the merchant's file is gone.
- A closed pipe is treated like any other output that a report line can't be printed to. For `once`, that exit code of 2 outranks a refusal's 1. If part of a line did fit, that part stays, and the next line follows it directly.
- Names that begin with a dot or don't end in .tsv are ignored, and so is all that's in a subfolder. Nothing in the inbox is changed, and deleting a merchant's file removes no products.
- Uploads are taken one at a time, so a large one delays the others. One that's replaced before its turn is skipped.
- Only one `watch` or `once` may use a store at a time. `watch` exits if its inbox is removed or moved.
- If a merchant's catalog or the record of its last number is damaged, or the catalog is behind any list ever published, its uploads and approvals fail until someone repairs the store. The "already published" message names the list after the catalog's, and comes before any refusal of the feed.
- A list counts as published once its number is recorded, even if a kill keeps it from the portal until the next run.
- Lists are never deleted, and `replay` needs all of them.
- Uploads go on after a published list is lost, so that an operator can archive old lists. A portal that hadn't read the lost one can't catch up.

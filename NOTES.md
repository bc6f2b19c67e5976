# Notes

## Open questions about the spec
- **What does a feed look like?** SPEC.md gives no format, so README.md defines one, in UTF-8. A merchant who exports EUC-KR has to convert it first.
- **What makes an upload a second one?** Its bytes can't tell, since an honest merchant sends the same catalog hour after hour. Nor can its file, since a retried transfer, a `touch` or a restored backup looks new. So a feed's opening line says when it was exported, and only a later export confirms anything.
- **How large is an extreme drop?** More than 50% of the accepted price, unless the operator sets another figure. SPEC.md asks for confirmation only of drops, so any rise is accepted at once.
- **Unique among which products?** Details have to be unique among the codes that vanished and among those that are new. A lookalike that kept its code doesn't stop a pair.
- **Does a feed with no closing line count at all?** Yes. Its whole rows can add and change products. But it removes nothing, renumbers nothing and confirms nothing.

## Rules that must always hold
1. Replaying my change lists in order gives exactly my accepted catalog, down to the won.
2. The order of my rows makes no difference.
3. No product of mine is removed, and no price of mine collapses, on the word of one upload, however often it's read.
4. A feed that's missing its closing line removes nothing.
5. A product takes over another's code only if nothing else that vanished or appeared has the same details, and that's no way around rule 3.
6. The portal gets every list once, whole and in order, and a list never changes, even after a crash.

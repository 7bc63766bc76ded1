# Notes

## Open questions
- **Does case matter?** The spec doesn't say. A name matches only as it's spelled, so that the ticker
  CAT doesn't tag "cat". For a wire that writes in capitals, the desk lists "APPLE" beside "Apple".
- **Does the common-word mark cover a company's other names?** We take each entry on the list as a
  symbol with a mark of its own. So "ALL" can need a cashtag sign while "Allstate" doesn't.
- **Can a candidate that lost still beat another?** We say no. If A overlaps a longer B, which loses
  to a still longer C that A doesn't touch, then A and C are both tagged.
- **Should a change to the symbol list retag old batches?** We say no. A batch keeps the tags that
  analysts saw, from the list as it stood when the batch arrived.

## Rules that must always hold
1. A tag begins and ends at a word boundary, and covers the name of a symbol on the desk's list.
2. No two tags in a headline overlap. Where candidates overlap, the longest wins, and a tie goes to
   the leftmost. A mention is left untagged only if it lost to a tag in that way.
3. A symbol marked as a common word is tagged only when `$` comes immediately before it.
4. Tagging never changes a headline's text, and every tag's offsets lie within it.
5. A batch is stored whole or not at all, and once it's acknowledged it's never lost or changed.
6. An analyst's open page gets every new headline once, in order, even if it has to reconnect.
7. Only the desk changes the symbol list, only its feeds upload, and only its people read.

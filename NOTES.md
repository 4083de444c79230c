# Notes

## Open questions about the spec
- **How does the owner say that a dish is sold out?** The spec doesn't say. Here, any dish that a
  version leaves out counts as sold out.
- **When is a crossed-out dish's space needed?** Here, only when the board has no free row left.
  Until then the other lines slide to make room.
- **Are the times real?** Both readings are offered. The changes normally play one after another,
  and `--from` makes each wait for its time.

## Rules that must always hold
1. After each change, the words that aren't crossed out read exactly as that version does.
2. A dish that hasn't changed is never erased and rewritten, even if it moves.
3. Nothing is written over other words, slides through them or is left off the edge of the board.
4. A sold-out dish stays on the board, crossed out, until its space is needed.
5. After each change, the board holds still for long enough to read it.

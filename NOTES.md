# Notes

## Open questions
SPEC.md is a short brief. These are the answers that were chosen, for the owner to confirm.

- **Does every edit wait for a maintainer?** No. One that merges cleanly into a sound layout is
  accepted at once. The rest are held.
- **Can a maintainer accept an edit that loses a character or has a trap?** No. They can settle its
  conflicts, repair it or reject it.
- **Can the base layer be reordered?** No. It is always on, and always at the bottom.
- **How many keys can a typist hold?** Any number. The service doesn't model hands or fingers.
- **Who chooses the required characters?** Maintainers. Otherwise an edit could pass by dropping the
  character that it loses.

## Rules that must always hold
1. I can type every required character on an accepted layout.
2. Whatever I press on an accepted layout, I can get back to the base layer.
3. A sequence that I'm shown works, and no shorter one does. It never has me press a key that I'm
   holding.
4. Reordering layers never changes which layer a switch key targets.
5. Nobody's accepted change is silently undone by an edit that was made without seeing it.
6. Only a maintainer decides on a held edit, and a decision is final.

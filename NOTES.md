# Notes

## Open questions about the spec
- The spec names no file format. Both catalogs and the output are CSV.
- It doesn't say how near a candidate is. Here it's within five times the combined position error.
- It doesn't say how close a rival is. Here an answer needs a probability of 0.8, and anything less
  is ambiguous.
- It doesn't say whether two radio sources may name the same galaxy. They may, since a core and its
  pair of lobes do.

## Rules that must always hold
1. No candidate is missed or made up. Each list equals that of a plain full comparison, including at
   the poles and where longitude wraps.
2. Every radio source appears exactly once, alone or in a pair.
3. A source with close rivals is never called matched. It's marked as ambiguous.
4. A galaxy counts for less where a random neighbor is likelier.
5. The false match rate doesn't flatter the matches.
6. A damaged catalog is refused, with the place of the damage. No row is skipped or guessed at.

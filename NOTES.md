# Notes

## Open questions about the spec

- **Can a path run backward through a block?** The spec says "left-to-right path". A block in a
  horizontal wire is taken to conduct from left to right only, which never overstates resilience.
  A block in a vertical wire, such as the tie of a bridge, conducts both ways.
- **How small is "smallest"?** It's taken to mean that no member can be spared. Every such
  combination is listed, whatever its size, with the shortest first.
- **How many is "about twenty"?** Up to 24 distinct components are accepted, and each may be drawn
  any number of times.
- **What does a drawing look like?** The spec gives no notation, so README.md defines one in text.

## Rules that must always hold

1. A component drawn twice always fails in both places together.
2. Every listed combination stops the service.
3. Restoring any one member of a listed combination brings the service back.
4. No fatal combination is missed. Above all, every single and double failure is checked, whatever
   the drawing's shape.
5. The availability is right for the supplied chances, and rounding never flatters it.
6. A drawing or a list of chances that can't be read with certainty is refused, with the place of
   the mistake. Nothing is guessed or skipped.

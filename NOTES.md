# Notes

## Open questions
- **How far does "wait for another" reach?** Here a gesture waits only for attempts that share a
  touch with it. Otherwise a thumb at the edge of the glass, which might yet become a drag, would
  hold up every tap elsewhere.
- **May a gesture announce its start before it has won?** Here it may not: it wins and starts at the
  same moment. If it's cancelled later, it keeps its touches, and its rivals stay out.

## Rules that must always hold
1. Each touch belongs to at most one winning gesture.
2. A gesture told to wait for another never wins while that one is still possible.
3. Any gesture that announced its start gets exactly one finish or cancellation, and no other gesture
   gets either.
4. A gesture wins only if it has matched, and it wins as soon as it has nobody left to wait for.
5. Every rival that loses is reported once, with the time and the true measurement that put it out.
6. A verdict never depends on points that came after it.

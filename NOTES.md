# Notes

## Open questions
- **Does "stay intact" cover what's inside the group?** It's taken to. Nothing inside such a group
  is simplified, so a drawing that's wrapped in one clipped group hardly changes. The group itself
  may take on the transform and styles of dissolved groups around it.
- **May uneven scaling move to a stroked shape's `transform` attribute?** That would look the same,
  but it could be called folding, so the group that has the scaling is kept instead.

## Rules that must always hold
1. The drawing looks the same as it did.
2. Shapes are painted in exactly the same order, and none is lost or added.
3. A group with opacity, clipping or an unsupported feature stays intact.
4. Uneven scaling is never folded into a stroked shape.
5. Every identifier that's still referenced is still there, exactly once.
6. Every group that's kept is reported, with the reason.

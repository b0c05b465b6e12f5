# Notes

## Open questions
- **Is a pair that has only ever run like clockwork a flow?** Times alone can't tell it from two
  unrelated jobs, so it's discounted until the two have moved together.

## What must always hold
1. Every connection shows exactly how many cases support it and how many contradict it.
2. Time when the watcher was blind never counts for a connection or against it.
3. A connection that we've rejected never comes back, on the map or in a warning.
4. Nobody is warned before the learned delay has passed, or about a report that has been refreshed.
5. Two jobs aren't called a flow just because they run on the same schedule.
6. A file that's still being written isn't an update, and one save is never several.
7. The watcher never changes the files that it watches.

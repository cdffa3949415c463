# Notes

## Open questions
- **Is a point disputed if it was understood, and then neither conceded nor rebutted?** The spec names three outcomes, so it counts as disputed. The tree shows whether it has a rebuttal, and a reader can still concede it before approving the record.
- **Does an editor have to see a record before it's public?** The spec only asks for the two readers' approval, so there's no moderation, and no way to take a record down.
- **Should readers have accounts?** The spec has none. So one person who calls twice can be paired with themself, and publish a record alone.

## Rules that must always hold
1. My partner gave the opposite answer to mine on the question that we debate, and we agree on at least one other.
2. Nobody rebuts my point until I have accepted their summary of it.
3. The record never puts words in my mouth. It says that I conceded a point, or accepted a summary, only if I did.
4. Nothing is published unless both of us approved exactly that record, and it never changes afterward.
5. Until then, nobody but the two of us can read our debate or speak in it.
6. Whatever the relay has confirmed is still there after I hang up, or after it crashes.

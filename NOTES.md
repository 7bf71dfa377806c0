# Notes

## Open questions about the spec
- **When does a season begin?** The spec only gives dates. It's 1 July unless `--season-start` names
  another month, so a summer sport has to say so.
- **How many matches are too few?** Fewer than 30, unless `--min-matches` says otherwise.
- **Which week is "next week"?** The seven days from the first fixture after the latest result. The
  clock is never read, so the same file always gives the same report.
- **What does "predicted best" mean?** The least squared error between the expected and the actual
  result (the Brier score), over the seasons that are used for tuning.

## Rules that must always hold
1. Ratings are whole numbers, and are the ones that I'd get by replaying the matches one by one.
2. In a match, one side gains exactly what the other loses.
3. A prediction never uses that match or any later one.
4. The published formula is the one that predicted best, and the held-out seasons have no say in it.
5. A team with too few matches is listed as provisional, and never given a rank.
6. The odds for a match add up to 100%, and none is negative.

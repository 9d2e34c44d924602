# margins
A Stet package that draws random tables with fixed row and column totals, for judging whether an observed pattern is remarkable. SPEC.md describes it, and NOTES.md has the rules that it must keep.

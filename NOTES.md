# Notes

## Open questions
- **Which pairs are eligible?** SPEC.md doesn't say. Here it's every two different plants in the
  input, whatever their ploidy or fertility.
- **Which measure of relatedness?** SPEC.md names none. Here it's identity by state, since that
  needs only the two plants and can compare different ploidies. It isn't a kinship coefficient.
- **How few shared markers are too few?** By default one is enough for a score, so a plant with
  very few calls can look unrelated by chance. `--min-shared` raises that.
- **Do the helpers exist already?** SPEC.md gives no protocol, so the program has its own helper,
  and can run another that speaks the same protocol.

## Rules that must always hold
1. Every pair of plants has exactly one score or one stated failure, whatever the helpers do.
2. A missing score is never read as zero, and never makes a plant a least related partner.
3. No helper is asked to hold more blocks than its limit.
4. A comparison is requested only after that helper has confirmed that both blocks are loaded.
5. A helper that slows down or dies holds up no pair for good, and changes no score.
6. A block that a helper holds isn't sent to it again, and reloading stays near the least possible.
7. The two tables appear whole and together, or not at all, and never replace anything.

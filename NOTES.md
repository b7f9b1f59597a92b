# Notes

## Open questions
- **What does the input look like?** The spec names no format. The command reads JSON Lines of its
  own, and a converter for a real scheduler's logs is left to the user.
- **How is a planned kill told from an eviction?** Every kill has to give its reason, and the reason
  is believed. Guessing it from memory use could count an upgrade on a full machine as an eviction.
- **Is an arrival that fitted to blame when a neighbor then grows a little?** The spec allows either
  answer. Today the growth is blamed, however small, and an arrival only if it didn't fit.
- **How long after a move does a container's growth still belong to the cascade that moved it?**
  Today one hour, which is also how far back growth is measured.

## Rules that must always hold
1. A container replaces at most one predecessor, from the same service, and nobody is replaced twice.
2. Planned upgrades and deliberate scaling down never count as evictions.
3. An arrival is blamed only if the machine would have been within its limit without it.
4. Every eviction is reported exactly once, and one is said to have led to another only if its
   victim's replacement is blamed for the other.
5. A service's time below strength is exactly the time when it ran fewer containers than it wanted.
6. A log that can't be read, or that contradicts itself, gets an error with its line and no report.

# Notes

## Open questions about the spec
- **What is "recent"?** Taken as the last five years.
- **What is a grave's depth?** Taken as the number of coffins that it holds, so a plot for ashes has
  depth 0. Each grave also has a number of spaces for ashes.
- **Does a reservation count as demand?** Taken as yes: it uses up a free grave on the day that it's
  made, and the burial that follows doesn't use up another.
- **May records staff see the forecast?** Taken as yes. Trustees can't see or change the records.
- **Should the service check the faith of someone buried in a dedicated section?** Taken as no. That
  is left to staff, and nobody's faith is stored.

## Rules that must always hold
1. Every grave is counted as exactly one of free, reserved, partly used, full or unusable.
2. Room in a family's grave or a dedicated section never counts as general supply.
3. A section with no recent demand gets no projected closing year.
4. The town is never promised more years than its free graves can cover.
5. No grave is given to two families, or given more burials than it has room for.
6. A grave is used up once, however many of its family are buried in it.
7. Funeral directors see current availability and nothing else, and only records staff change the
   records.

# Notes

## Open questions about the spec
- **Is the floor on the mean purity, or on the lowest?** The lowest at the outlet in the whole
  cycle, which is the safer reading.
- **Does gas count as output at any pressure?** No. The engineer enters the pressure that the
  pipeline needs, and a draw that lets the receiver sag below it isn't quoted.
- **What is "the most oxygen"?** The largest flow of product that meets the floor. Extra purity only
  breaks a tie.
- **How do granules age?** The spec gives no law. They lose a share of their capacity and of their
  speed each year, and the engineer enters both shares.

## Rules that must always hold
1. No output is quoted below my purity floor, or below my pipeline's pressure.
2. No output is quoted from a cycle that hasn't settled.
3. Demand that the plant can't meet is shown as a shortfall, in full.
4. Every step lasts whole ticks, and bed B does just what bed A did half a cycle earlier.
5. The model neither makes nor loses gas.
6. The search stays within the timings that I allow, and picks the best one that it tried.

# Notes

## Open questions
SPEC.md is silent on these. Each says what the program does for now.

- **Which density?** Potential density at the surface, by EOS-80. Density in place grows with
  pressure alone, by about 0.0045 kg/m³ for each dbar, and that would hide weak inversions. A lab
  that has moved to TEOS-10 will see small differences.
- **What is "too far from its neighbours"?** More than a limit from the median of the scans around
  it, in pressure, temperature or conductivity. A steep but steady gradient is therefore kept.
- **Should the soak and the upcast be left out?** They aren't: every good scan is binned, whichever
  way the instrument was moving. A ship that wants only the downcast uploads only that.
- **What about a reading that no sea could give,** such as -99 °C, or a negative pressure on deck?
  Its scan is set aside as out of range, and is neither a good scan nor anyone's neighbour.
- **Are two bins "consecutive" across a gap?** Yes. If the bins between them had too few scans, the
  two emitted bins are still compared.

## Rules that must always hold
1. A bin is in my profile only if it holds at least my minimum of good scans, and every such bin is.
2. A bin's averages are those of its good scans, and of no others.
3. Every scan in a bin has a pressure inside that bin's bounds, and no scan is in two bins.
4. A scan that was removed as a spike never contributes to any average.
5. An inversion is flagged between two consecutive bins of my profile exactly when the deeper one's
   density is lower than the shallower one's by more than my threshold.
6. Nobody outside my lab sees or changes its casts, and a ship's key can only upload.
7. A raw cast is stored once and never altered, and its profile always matches the settings that are
   shown with it.

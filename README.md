# breakout
Plans the splice from a ribbon cable to loose-tube cables. SPEC.md says what it has to do.

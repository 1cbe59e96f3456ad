// Plans the splice from a ribbon cable to loose-tube cables.

pub module

must be proved

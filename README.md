# floorsum
Totals billions of rounded-down linear terms in a few Euclid-like steps, and finds the first term whose remainder falls in a range.

# Coral Patch Map Comparer

Follows coral colonies across character maps of one reef square.

# Keyhole Rate Sky Maps

Draws where on the sky a telescope mount falls behind a fast pass. SPEC.md describes it.

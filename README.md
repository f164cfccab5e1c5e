# Circular with hidden passages

An HTTP service where staff edit the parts of a pay circular that they may see. SPEC.md describes it.

# Projects sharing scarce crews

A scheduling server that fits linked project tasks around limited crews. SPEC.md has the brief.

# The Vinegar Loft

An idle blending game, served as a JSON API. SPEC.md describes it, and NOTES.md has its rules.

# Missing Parcel Investigations

An HTTP service that reconstructs a missing parcel's journey, and assigns searches before a loss is declared. SPEC.md is the brief.

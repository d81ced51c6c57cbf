# Donor Bikes and Keepers

An HTTP service that runs a community bicycle workshop's repair queue. SPEC.md is the brief.

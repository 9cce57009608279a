# Compost pathogen control log

An HTTP service that logs a compost yard's batches, temperatures and turns, and allows a release
only after an unbroken sanitation period and within the mass that's there.

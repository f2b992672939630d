# hiring

A Stet package that holds every stable pairing of applicants and openings as one small graph of swaps.

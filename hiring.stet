// Holds every stable pairing of applicants and openings as one starting plan and a graph of
// rotations, and answers questions about those plans without listing them.

pub module

# Honest Manuscript Word Counts

An HTTP service that compares paragraph fingerprints from a novelist's saves, to tell new writing
from revision, cuts and rearrangement.

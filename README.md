# Expiring rendering test waivers

An HTTP service that lets graphics programmers excuse failing image tests for a while, without
letting overlapping waivers hide a defect forever.

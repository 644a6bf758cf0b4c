// Reads, checks and drafts the temporary airspace notices that keep traffic away from a fire.

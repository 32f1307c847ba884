// This only has to exist. tabs.mjs runs its own code here.

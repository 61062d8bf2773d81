// A lock that shares holding time between groups of callers, by weight.

pub module

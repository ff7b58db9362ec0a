// A repair code for memory cells that hold several levels and drift by only a step or two.

pub module

// Sums and searches over the rounded-down values of a line, without visiting them.

pub module

import ./wide

pub type Wide = wide.Wide

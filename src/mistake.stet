// Something that's wrong in an input file. `line` is none if no one line is at fault.
pub data Mistake { line: Int?, message: Text }

pub data Mistakes { all: List<Mistake> }

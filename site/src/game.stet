// The afternoon that's being played.
import ./rules/parade { Parade }
import ./rules/town { Town }

pub var parade = Parade(Town(1))

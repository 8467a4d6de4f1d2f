// The painting that's being worked on.
import ./samples { Sample }

pub var canvas = Sample.sunrise.paint()

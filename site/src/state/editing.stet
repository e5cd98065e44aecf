// The study that's open.
import ../examples { Example }

pub var study = Example.foundry.study()

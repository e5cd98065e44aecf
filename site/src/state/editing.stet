// The study that's open, and the changes to it.
import ../examples { Example }
import ../rules/sun { Day, Latitude }

pub var study = Example.foundry.study()

pub fn set_day(day: Day) { @study.day = day }
pub fn set_latitude(latitude: Latitude) { @study.latitude = latitude }
